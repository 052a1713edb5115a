// Splits each cost among the allowances that it may use, and remembers how much of each is gone.
import /share/money { Money, Price }
import /share/permission { Basis, Split }
import /share/terms { Category }

// A request goes by its position in the stay's list.
pub type Source = limit(Category) | request(Size)

// Permission for one purchase to use a source, until `ceiling` has been taken from it in all.
pub data Allowance { source: Source, basis: Basis, ceiling: Money }

// A cost, with the allowances that were in force for it, in the order that they're used.
pub data Charge { amount: Price, allowances: List<Allowance> }

pub data Share { allowance: Allowance, amount: Money }
pub data Verdict { shares: List<Share>, unapproved: Money }

pub spec fn Verdict.permitted(self) -> Money { @shares.sum(share => share.amount) }

// Whether each of a split's four amounts is what this verdict has on that basis.
pub spec fn Verdict.is_split_as(self, split: Split) -> Bool {
  split.within_limit == total_on(@shares, :within_limit)
    and split.approved == total_on(@shares, :approved)
    and split.after_silence == total_on(@shares, :after_silence)
    and split.unapproved == @unapproved
}

spec fn total_on(shares: [Share], basis: Basis) -> Money {
  claim result == 0 or any share in shares { share.allowance.basis == basis }

  shares.sum(share => if share.allowance.basis == basis { share.amount } else { 0 })
}

pub fn Verdict.split(self) -> Split {
  claim @is_split_as(result)
  claim if every share in @shares { share.allowance.basis is not :unapproved } {
    result.within_limit + result.approved + result.after_silence == @permitted()
  }

  Split {
    within_limit: @covered_by(:within_limit),
    approved: @covered_by(:approved),
    after_silence: @covered_by(:after_silence),
    unapproved: @unapproved,
  }
}

fn Verdict.covered_by(self, basis: Basis) -> Money {
  @shares.sum(share => if share.allowance.basis == basis { share.amount } else { 0 })
}

// How much these verdicts have used of one limit or request.
pub fn used(verdicts: [Verdict], source: Source) -> Money {
  claim result == total_taken(verdicts, source)

  verdicts.sum(verdict => verdict.used(source))
}

pub fn Verdict.used(self, source: Source) -> Money {
  @shares.sum(share => if share.allowance.source == source { share.amount } else { 0 })
}

spec fn taken_from(shares: [Share], source: Source) -> Money {
  shares.sum(share => if share.allowance.source == source { share.amount } else { 0 })
}

// How much all these verdicts have taken from one limit or request.
pub spec fn total_taken(verdicts: [Verdict], source: Source) -> Money {
  verdicts.sum(verdict => taken_from(verdict.shares, source))
}

// Whether a verdict accounts for every cent of a charge, and uses only that charge's allowances.
pub spec fn Verdict.fits(self, charge: Charge) -> Bool {
  @permitted() + @unapproved == charge.amount
    and @unapproved >= 0
    and every share in @shares { share.amount > 0 and charge.allowances.has(share.allowance) }
}

spec fn Charge.reaches(self, source: Source, total: Money) -> Bool {
  any allowance in @allowances { allowance.source == source and total <= allowance.ceiling }
}

// The order in which a cost uses each kind of permission.
pub spec fn turn(basis: Basis) -> Int {
  match basis {
    :approved => 1
    :after_silence => 2
    :within_limit => 3
    :unapproved => 4
  }
}

// Whether each allowance comes in its turn.
pub spec fn Charge.is_in_order(self) -> Bool {
  every later in 0..@allowances.size {
    every earlier in 0..later {
      turn(@allowances[earlier].basis) <= turn(@allowances[later].basis)
    }
  }
}

// Whether a verdict stays under its charge's ceilings, and only uses an allowance once those of an
// earlier kind are gone. `so_far` is the verdicts up to and including this one.
pub spec fn Verdict.takes_in_turn(self, charge: Charge, so_far: [Verdict]) -> Bool {
  opaque

  every share in @shares {
    charge.reaches(share.allowance.source, total_taken(so_far, share.allowance.source))
      and (not charge.is_in_order() or every allowance in charge.allowances {
        turn(allowance.basis) >= turn(share.allowance.basis)
          or total_taken(so_far, allowance.source) >= allowance.ceiling
      })
  }
}

type Ledger { totals: Map<Source, Money> = Map() }

fn Ledger.used(self, source: Source) -> Money { @totals.get(source) else 0 }

fn Ledger.enter(edit self, charge: Charge) -> Verdict {
  claim result.fits(charge)
  claim every source: Source {
    @used(source) == old @used(source) + taken_from(result.shares, source)
      and (@used(source) == old @used(source) or charge.reaches(source, @used(source)))
  }

  claim result.unapproved == 0
    or every allowance in charge.allowances { @used(allowance.source) >= allowance.ceiling }
  claim every share in result.shares {
    charge.reaches(share.allowance.source, @used(share.allowance.source))
  }

  claim if charge.is_in_order() {
    every share in result.shares {
      every allowance in charge.allowances {
        turn(allowance.basis) >= turn(share.allowance.basis)
          or @used(allowance.source) >= allowance.ceiling
      }
    }
  }

  var shares = List<Share>(), rest: Money = charge.amount
  for allowance in charge.allowances {
    invariant shares.sum(share => share.amount) + rest == charge.amount
    invariant every source: Source {
      @used(source) == old @used(source) + taken_from(shares, source)
    }

    // The ceiling may have been lowered to less than what's already used.
    amount = min(rest, allowance.ceiling - @used(allowance.source))
    if amount <= 0 { continue }
    shares.push(Share { allowance, amount })
    @totals[allowance.source] = @used(allowance.source) + amount
    rest -= amount
  }

  Verdict { shares, unapproved: rest }
}

// Gives a verdict for each charge. They come in the order that they were bought.
pub fn judge(charges: [Charge]) -> List<Verdict> {
  claim result.size == charges.size
  claim every i in 0..charges.size { result[i].fits(charges[i]) }

  // No more is taken from a limit or a request, in all, than it has ever allowed.
  claim every source: Source {
    total_taken(result, source) == 0
      or any charge in charges { charge.reaches(source, total_taken(result, source)) }
  }

  claim every i in 0..charges.size { result[i].takes_in_turn(charges[i], result[..i + 1]) }

  // Nothing is called unapproved while there's permission left for it.
  claim every i in 0..charges.size {
    result[i].unapproved == 0 or every allowance in charges[i].allowances {
      total_taken(result[..i + 1], allowance.source) >= allowance.ceiling
    }
  }

  var ledger = Ledger {}, verdicts = List<Verdict>()
  for done, charge in charges {
    invariant every source: Source { ledger.used(source) == total_taken(verdicts, source) }
    invariant verdicts.size == done
    invariant every i in 0..done { verdicts[i].takes_in_turn(charges[i], verdicts[..i + 1]) }

    verdicts.push(ledger.enter(charge))
    prove every source: Source { ledger.used(source) == total_taken(verdicts, source) }
    prove verdicts[done].takes_in_turn(charge, verdicts) by {
      unfold verdicts[done].takes_in_turn(charge, verdicts)
    }
  }

  verdicts
}
