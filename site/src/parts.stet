// Small views that several screens use.
import icons { Icon }
import ../../share/terms { Category }

pub view CategoryIcon(category: Category) {
  <span class="category-icon">
    match category {
      :pet_food => <Icon name={icons.bone}/>
      :vet => <Icon name={icons.stethoscope}/>
      :repairs => <Icon name={icons.wrench}/>
      :household => <Icon name={icons.shopping_basket}/>
      :garden => <Icon name={icons.sprout}/>
      :other => <Icon name={icons.shapes}/>
    }
  </span>
}

// The foot of a dialog's form.
pub view FormButtons(submit: Str, on.cancel) {
  <footer>
    <button type="button" on.click={on.cancel()}>"Cancel"</button>
    <button class="primary">{submit}</button>
  </footer>
}
