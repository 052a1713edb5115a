// Why an owner decides on the sheet that they were shown. They send back only its stage, which
// review.stet compares with the saved one. This proves that the stage is enough to tell.
part of fair_changes

// Whether `versions` are a stay as it was added and after each change since, all within the rules.
spec fn is_a_life(versions: [Stay], authors: [Author]) -> Bool {
  versions.size > 0
    and authors.size == versions.size
    and starts_blank(versions[0], authors[0].now)
    and every i in 1..versions.size { is_allowed(versions[i - 1], versions[i], authors[i]) }
}

spec fn is_allowed(was: Stay, will_be: Stay, by: Author) -> Bool {
  opaque

  broken_rule(was, will_be, by) returns _ and is_fair(was, will_be, by)
}

spec fn is_judged_alike(a: Stay, b: Stay) -> Bool {
  judging.verdicts(a) returns _
    and judging.verdicts(b) returns _
    and judging.verdicts(a) == judging.verdicts(b)
}

// Whatever happens in between, even if the sheet is taken back and handed in again, a stay that has
// the stage that the owner saw has the purchases and the verdicts that they saw.
pub proof fn same_stage_has_same_sheet(
  versions: [Stay],
  authors: [Author],
  shown: Size,
  decided: Size,
) {
  require is_a_life(versions, authors)
  require shown <= decided < versions.size and versions[shown].stage is :handed_in(_)
  claim versions[decided].changed_at >= versions[shown].changed_at
  claim if versions[decided].stage == versions[shown].stage {
    versions[decided].purchases == versions[shown].purchases
      and (decided == shown or is_judged_alike(versions[shown], versions[decided]))
  }

  handing_in_is_past(versions, authors, shown)
  if decided > shown {
    same_stage_has_same_sheet(versions, authors, shown, decided - 1)
    one_change(versions[decided - 1], versions[decided], authors[decided])
  }
}

proof fn handing_in_is_past(versions: [Stay], authors: [Author], i: Size) {
  require is_a_life(versions, authors) and i < versions.size
  claim if versions[i].stage is :handed_in(at) { at <= versions[i].changed_at }

  if i > 0 {
    handing_in_is_past(versions, authors, i - 1)
    one_change(versions[i - 1], versions[i], authors[i])
  }
}

proof fn one_change(was: Stay, will_be: Stay, by: Author) {
  require is_allowed(was, will_be, by)
  claim will_be.changed_at >= was.changed_at
  claim if will_be.stage is :handed_in(at) and will_be.stage != was.stage {
    was.changed_at < at <= will_be.changed_at
  }

  claim if was.stage is :handed_in(_) {
    will_be.purchases == was.purchases and is_judged_alike(was, will_be)
  }

  unfold is_allowed(was, will_be, by)
}
