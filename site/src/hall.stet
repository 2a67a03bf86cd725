// The child's own museum hall, which is kept in the browser.
import json { Json }
import storage
import widgets/toasts
import ./rules/design { Design }

pub data Resident { key id: Int, name: Text, design: Design }
Resident is Json

// Ids only go up, so they also give the order in which the beasts arrived.
data Hall { residents: List<Resident> = [], next_id: Int = 1 }
Hall is Json

live saved = storage.slot("hall", Hall {})

pub live residents = @saved.value.residents

pub fn name_of(design: Design) -> Text? { @residents.first_where(it => it.design == design)?.name }

// A beast that's already there just takes the new name.
pub fn add(name: Str, design: Design) {
  @saved.change(hall => {
    if hall.residents.find_where(it => it.design == design) is some(at) {
      hall.residents[at].name = name
    } else {
      hall.residents.insert(0, Resident { id: hall.next_id, name, design })
      hall.next_id += 1
    }
  })

  toasts.show("{name} is in your hall.", kind: :success)
}

pub action remove(resident: Resident) {
  overlap if running

  @saved.change(hall => hall.residents.retain(it => it.id != resident.id))
  if await toasts.show_with_button("{resident.name} has left your hall.", "Put it back") {
    @saved.change(hall => hall.put_back(resident))
  }
}

fn Hall.put_back(edit self, resident: Resident) {
  if @residents.any(it => it.design == resident.design) { return }
  @residents.push(resident)
  @residents.sort_by(it => -it.id)
}
