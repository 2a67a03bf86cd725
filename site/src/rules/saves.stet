// Reads a saved hall, even one that's old or damaged.
import json { Json }
import ./roster { Hall, Resident }

// A hall as it's written in the browser, where nothing holds it to a Hall's rules.
pub data SavedHall { residents: List<Resident> = [], next_id: Int = 1 }
pub SavedHall is Json

// An earlier version could save two beasts under one id. Such a hall is mended as it's read, since
// refusing it would lose every beast. That makes `put_back` part of how saves are read.
pub fn SavedHall.mended(self) -> Hall {
  var hall = Hall(next_id: usable(@next_id))
  for resident in @residents {
    hall.put_back(Resident { ..resident, id: usable(resident.id) })
  }

  hall
}

// An id that was typed in by hand could leave no room to count on from.
fn usable(id: Int) -> Int { Size.of(id) else 0 }

data DamagedHall { residents: List<json.RawJson> }
DamagedHall is Json

// A beast that can't be read is left out, so that it doesn't take the others with it.
pub fn read(text: Str) -> Hall? {
  if json.try_decode<Hall>(text) is some(hall) { return hall }

  damaged = try json.try_decode<DamagedHall>(text)
  residents = damaged.residents.filter_map(it => json.try_decode<Resident>(it.text()))
  SavedHall { residents }.mended()
}
