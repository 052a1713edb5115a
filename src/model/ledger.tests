fn limit(ceiling: Money) -> Allowance {
  Allowance { source: :limit(:vet), basis: :within_limit, ceiling }
}

fn silence(ceiling: Money) -> Allowance {
  Allowance { source: :request(0), basis: :after_silence, ceiling }
}

// Gives each verdict's shares, followed by what's unapproved.
fn amounts(charges: [Charge]) -> List<List<Money>> {
  judge(charges).map(verdict => verdict.shares.map(share => share.amount) + [verdict.unapproved])
}

test "one cost can fall into several groups" {
  charge = Charge { amount: 400.01, allowances: [limit(200), silence(150)] }
  expect amounts([charge]) == [[200, 150, 50.01]]
}

test "costs share an allowance, even if it's listed twice" {
  charge = Charge { amount: 100, allowances: [silence(150), silence(150)] }
  expect amounts([charge, charge, charge]) == [[100, 0], [50, 50], [100]]
}

test "a limit that's lowered below what's used leaves nothing, and takes nothing back" {
  first = Charge { amount: 80, allowances: [limit(100)] }
  expect amounts([first, Charge { amount: 10, allowances: [limit(50)] }]) == [[80, 0], [10]]
}

test "what was unapproved doesn't use up a higher limit" {
  first = Charge { amount: 150, allowances: [limit(100)] }
  expect amounts([first, Charge { amount: 100, allowances: [limit(200)] }]) == [[100, 50], [100, 0]]
}
