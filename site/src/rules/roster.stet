// Who lives in the child's hall, and how they come and go.
import json { Json }
import ./design { Design }
import ./saves { SavedHall }
import ./stance
import ./words

pub data Resident { key id: Int, name: Text, design: Design }
pub Resident is Json

// A beast that goes by its species' name keeps doing so when its design changes.
pub fn Resident.name_with(self, design: Design) -> Text {
  if @name == species_name(@design) { species_name(design) } else { @name }
}

fn species_name(design: Design) -> Text { words.species(stance.mount(design)).name }

pub type Hall { pub readonly residents: List<Resident> = [], next_id: Int = 1 }
  // The newest come first, so no id is used twice. Nor is any beast there twice.
  claim every later in 0..@residents.size {
    every earlier in 0..later {
      @residents[earlier].id > @residents[later].id
        and @residents[earlier].design != @residents[later].design
    }
  }
  claim every resident in @residents { resident.id < @next_id }

pub fn Hall.new(next_id: Int = 1) -> Hall { Hall { next_id } }

// Returns the beast's id. One that's already there just takes the new name.
pub fn Hall.add(edit self, name: Str, design: Design) -> ignorable Int {
  spec before = old @residents
  claim @residents.any(it => it.id == result and it.design == design)
  claim if before.all(it => it.design != design) {
    @residents.size == before.size + 1
      and @residents[0].name == name
      and @residents[0].design == design
      and @residents[1..] == before
  } else {
    @residents.size == before.size and every i, was in before {
      @residents[i].id == was.id
        and @residents[i].design == was.design
        and if was.design == design {
          @residents[i].name == name
        } else {
          @residents[i].name == was.name
        }
    }
  }

  if @residents.find_where(it => it.design == design) is some(at) {
    @residents[at].name = name
    @residents[at].id
  } else {
    @residents.insert(0, Resident { id: @next_id, name, design })
    @next_id += 1
    @residents[0].id
  }
}

pub type Refusal = out_of_date | same_as(twin: Text)

// Gives a beast a new name and design, in its old place. It's passed whole, as the child saw it,
// since its id could be a newcomer's if the browser's storage was cleared meanwhile.
pub fn Hall.save_changes(edit self, resident: Resident, name: Str, design: Design) {
  spec before = old @residents
  claim succeeds
    == (before.has(resident) and before.all(it => it == resident or it.design != design))
  claim if fails { identical(self, old self) }

  // No beast comes or goes, and no other is changed or moved.
  claim @residents.size == before.size
  claim every i, was in before {
    if succeeds and was == resident {
      @residents[i].id == was.id and @residents[i].name == name and @residents[i].design == design
    } else {
      @residents[i] == was
    }
  }

  at = @residents.find(resident) else fail Refusal.out_of_date
  if @residents.first_where(it => it.design == design and it.id != resident.id) is some(twin) {
    fail Refusal.same_as(twin.name)
  }

  @residents[at] = Resident { id: resident.id, name, design }
}

pub fn Hall.remove(edit self, id: Int) {
  claim @residents == (old @residents).filter(it => it.id != id)
  claim @residents.size >= (old @residents).size - 1

  // The id isn't given out again, so the beast can come back to its place.
  claim @next_id == old @next_id

  @residents.retain(it => it.id != id)
}

// The beast goes back to its old place, unless it has been added again since. If the browser's
// storage was cleared meanwhile, a newcomer may have its id, and then it gets a new one.
pub fn Hall.put_back(edit self, resident: Resident) {
  spec before = old @residents
  spec is_missing = before.all(it => it.design != resident.design)
  claim if not is_missing { identical(self, old self) }
  claim if is_missing {
    any at, back in @residents {
      back.name == resident.name
        and back.design == resident.design
        and (back.id == resident.id) == before.all(it => it.id != resident.id)
        and @residents[..at] + @residents[at + 1..] == before
    }
  }

  if @residents.any(it => it.design == resident.design) { return }
  id = if @residents.any(it => it.id == resident.id) { @next_id } else { resident.id }
  place = @residents.find_where(it => it.id < id) else @residents.size
  @residents.insert(place, Resident { ..resident, id })
  @next_id = max(@next_id, id.checked_add(1) else panic("the hall has run out of ids"))
}

pub Hall is Json { is_saved = true }

// Only a type's own file may say how it's saved. The rest of that is in saves.stet.
pub Hall is StandIn {
  fn stand_in(self) -> SavedHall { SavedHall { residents: @residents, next_id: @next_id } }

  fn from_stand_in(take saved: SavedHall) -> Hall? { saved.mended() }
}
