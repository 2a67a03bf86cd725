// The foot of the sliders' panel, where a beast is added to the hall, renamed or saved.
import ../bench
import ../hall
import ../rules/words

pub view NameForm() {
  var name = ""
  live species = words.species(bench.mount).name
  live is_in_hall = hall.name_of(bench.design) is not none

  fn keep() {
    hall.add(if @name.is_blank() { @species } else { @name.trim() }, bench.design)
    @name = ""
  }

  // This takes the focus from the Save button, which goes once it has saved.
  <form class="name-form" tabindex="-1" on.submit={keep()}>
    <label>
      "Name your beast" <input maxlength="40" placeholder={@species} value={edit @name}/>
    </label>
    <button class="primary" disabled={@is_in_hall and @name.is_blank()}>
      if not @is_in_hall {
        "Add to my hall"
      } else if @name.is_blank() {
        "In my hall"
      } else {
        "Rename it"
      }
    </button>
    if hall.in_work is some(resident) and resident.design != bench.design {
      <button type="button" class="save" on.click={hall.save_changes(resident, bench.design)}>
        "Save changes to {resident.name}"
      </button>
    }
  </form>
}
