// When a purchase was made, and which time is meant if the clocks showed it twice.
import editing { Draft }
import ../../src/purchases { When }
import ./layout { Field }
import ./repeated_time { Repeated, Turn }

// `saved_at` is the time of the purchase that's being corrected, if one is. `below` is the rest of
// the form, which is given false until the sitter has said which time they mean.
pub view TimeFields(edit when: Draft<When>, saved_at: Moment?, below: view(Bool)) {
  // The field reads a time that happens twice as the first. That only counts once the sitter has
  // chosen it, or if it's the one that was saved.
  var chosen: Moment? = none
  live meant = if @chosen is none { saved_at } else { @chosen }
  live typed = @when.earlier.value()
  live repeated = if @typed is some(at) { repeated_time.of(at) } else { none }
  live is_clear = @repeated is none or @typed == @meant

  // Neither is chosen at first, since the time decides which permission applies.
  <fieldset>
    <legend>"When did you buy it?"</legend>
    if saved_at is none {
      <div class="row choices">
        <label><input type="radio" value="just_now" checked={edit @when}/>"Just now"</label>
        <label><input type="radio" value="earlier" checked={edit @when}/>"Earlier"</label>
      </div>
    }
    if @when.earlier.is_on() {
      <Field label="Date and time" type="datetime-local" value={edit @when.earlier} required/>
    }
  </fieldset>
  if @repeated is some(both) {
    <TurnChoice
      both={both}
      selected={if @is_clear { @typed } else { none }}
      on.choose={
        @chosen = value
        @when.earlier.set(value)
      }
    />
  }
  below(@is_clear)
}

// Nothing reads the field "turn", since the choice goes into the time itself. It's there because a
// `required` group with nothing selected keeps the form from being sent.
view TurnChoice(both: Repeated, selected: Moment?, on.choose: Moment) {
  <fieldset>
    <legend>"That time happens twice. Which do you mean?"</legend>
    for turn in Turn.all {
      <label>
        <input
          type="radio"
          name="turn"
          value={turn.name}
          required
          checked={selected == both.at(turn)}
          on.change={on.choose(both.at(turn))}
        />
        "The {turn.words}"
      </label>
    }
  </fieldset>
}
