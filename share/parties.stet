// The two people in a stay, and what they can do. src/access.stet says who may do which.
pub table Side | label: Str {
  owner        | "Owner"
  sitter       | "Sitter"
}

pub fn Side.other(self) -> Side {
  if self is :owner { :sitter } else { :owner }
}

pub type Action =
  | manage  // Edit the details, invite the sitter or delete the stay.
  | decide  // Change the terms, or answer a request.
  | ask     // Post or withdraw a request.
  | record  // Change the purchases, or hand them in.
  | take_back
  | review  // Accept the sheet, or return parts of it.
