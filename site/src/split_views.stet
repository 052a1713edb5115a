// Ways to show how an amount is sorted into the four groups.
import ../../share/permission { Basis, Split }
import ../../src/stays { Heading }
import ./wording

pub view SplitBar(split: Split) {
  <svg class="bar" viewBox="0 0 100 1" preserveAspectRatio="none" aria-hidden="true">
    for i, basis in Basis.all if split.part(basis) > 0 key i {
      before = Basis.all[..i].sum(earlier => split.part(earlier))
      <rect
        class={basis.name}
        x={wording.percent(before, split.total())}
        width={wording.percent(split.part(basis), split.total())}
        height="1"
      />
    }
  </svg>
}

// Only the groups that have something in them.
pub view SplitTags(stay: Heading, split: Split) {
  for basis in Basis.all if split.part(basis) > 0 {
    <span class="tag {basis.name}">
      if split.part(basis) == split.total() {
        {basis.label}
      } else {
        "{wording.money(stay, split.part(basis))} {basis.label.lower_ascii()}"
      }
    </span>
  }
}

pub view Totals(stay: Heading, totals: Split) {
  <section class="card stack totals">
    <p class="spent"><strong>{wording.money(stay, totals.total())}</strong> " spent"</p>
    <SplitBar split={totals}/>
    <dl>
      for basis in Basis.all {
        <div class={basis.name}>
          <dt class="dot">{basis.label}</dt>
          <dd>{wording.money(stay, totals.part(basis))}</dd>
        </div>
      }
    </dl>
  </section>
}
