// The beasts that one tab has removed from the hall, and can put back.
import ./roster { Hall, Resident }

// The beasts that were removed, latest first. One that has come back is still listed, since another
// tab may take it out again. `last_seen` is the hall as it was when the list last followed it.
pub type Removed { residents: List<Resident> = [], last_seen: List<Resident> = [] }
  claim has_each_design_once(@residents)

spec fn has_each_design_once(residents: [Resident]) -> Bool {
  every later in 0..residents.size {
    every earlier in 0..later { residents[earlier].design != residents[later].design }
  }
}

pub fn Removed.new() -> Removed { Removed {} }

pub fn Removed.add(edit self, resident: Resident) {
  claim @residents == [resident] + (old @residents).filter(it => it.design != resident.design)

  @residents.retain(it => it.design != resident.design)
  @residents.insert(0, resident)
}

// A beast that's in the hall again may have a new name and a new place. Once changes are saved to
// it, it leaves the list, or its old design would be offered beside it.
pub fn Removed.follow(edit self, hall: Hall) {
  spec seen = old @last_seen
  spec kept = (old @residents).filter(was => not is_changed(was, seen, hall))
  claim @last_seen == hall.residents
  claim @residents.size == kept.size
  claim every i, was in kept {
    @residents[i].design == was.design
      and if hall.residents.any(it => is_back_as(was, it, seen)) {
        hall.residents.has(@residents[i])
      } else {
        @residents[i] == was
      }
  }

  // Changes to those in the hall never cost a beast that's away its name, design or place.
  claim if hall.residents.all(it => seen.any(earlier => earlier.id == it.id)) {
    every was in old @residents { seen.has(was) or @residents.has(was) }
  }

  earlier = replace(edit @last_seen, hall.residents)
  @residents.retain(was => not is_changed(was, earlier, hall))
  @residents =
    @residents.map(was => hall.residents.first_where(it => is_back_as(was, it, earlier)) else was)
}

fn is_changed(was: Resident, earlier: [Resident], hall: Hall) -> Bool {
  earlier.has(was) and hall.residents.any(it => it.id == was.id and it.design != was.design)
}

// One that was in the hall all along is another beast, even if it's been given this one's design.
fn is_back_as(was: Resident, present: Resident, earlier: [Resident]) -> Bool {
  present.design == was.design and (earlier.has(was) or earlier.all(it => it.id != present.id))
}

// Those that can be put back.
pub fn Removed.missing_from(self, hall: Hall) -> List<Resident> {
  claim has_each_design_once(result)
  claim every away in result {
    every present in hall.residents { away.design != present.design }
  }

  // No beast that was removed is out of reach.
  claim every was in @residents {
    result.has(was) or hall.residents.any(it => it.design == was.design)
  }

  @residents.filter(was => hall.residents.all(it => it.design != was.design))
}
