// Small views that several screens use.
import icons { Icon }
import ../../share/money { Currency }
import ../../share/stage { Stage }
import ../../share/terms { Category }

pub view CategoryIcon(category: Category) {
  <span class="category-icon">
    match category {
      :pet_food => <Icon name={icons.bone}/>
      :vet => <Icon name={icons.stethoscope}/>
      :repairs => <Icon name={icons.wrench}/>
      :household => <Icon name={icons.shopping_basket}/>
      :garden => <Icon name={icons.sprout}/>
      :other => <Icon name={icons.shapes}/>
    }
  </span>
}

pub view StageBadge(stage: Stage) {
  match stage {
    :open => {}
    :handed_in(_) => <span class="badge primary">"Sheet handed in"</span>
    :returned(_, _) => <span class="badge danger">"Sheet returned"</span>
    :accepted(_) => <span class="badge success">"Sheet accepted"</span>
  }
}

pub view AmountField(label: Str, currency: Currency, ...input) {
  <div>
    <label>
      {label}
      <span class="input">
        <span aria-hidden="true">{currency.sign}</span>
        <input aria-label={label} inputmode="decimal" autocomplete="off" required .../>
      </span>
    </label>
  </div>
}

pub view NoteField(label: Str, ...textarea) {
  <div><label>{label} <textarea name="note" rows="2" ...></textarea></label></div>
}

// The foot of a dialog's form.
pub view FormButtons(submit: Str, on.cancel) {
  <footer>
    <button type="button" on.click={on.cancel()}>"Cancel"</button>
    <button class="primary">{submit}</button>
  </footer>
}
