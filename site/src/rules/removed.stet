// The beasts that one tab has removed from the hall, and can put back.
import ./roster { Hall, Resident }

// The beasts that were removed, latest first. One that has returned is still listed, since another
// tab may take it out again. `last_seen` is the hall as it was when the list last followed it.
pub type Removed { residents: List<Resident> = [], last_seen: List<Resident> = [] }
  claim has_each_design_once(@residents)

spec fn has_each_design_once(residents: [Resident]) -> Bool {
  every later in 0..residents.size {
    every earlier in 0..later { residents[earlier].design != residents[later].design }
  }
}

pub fn Removed.new() -> Removed { Removed {} }

pub fn Removed.add(edit self, resident: Resident) {
  claim @residents == [resident] + (old @residents).filter(it => it.design != resident.design)

  @residents.retain(it => it.design != resident.design)
  @residents.insert(0, resident)
}

// The claims have their own words for what has become of a beast. Keep these apart from `fate_of`.
spec fn has_returned_as(beast: Resident, present: Resident, last_seen: [Resident]) -> Bool {
  present.design == beast.design
    and (last_seen.has(beast) or last_seen.all(it => it.id != present.id))
}

spec fn has_returned_and_been_redesigned(
  beast: Resident,
  last_seen: [Resident],
  hall: Hall,
) -> Bool {
  last_seen.has(beast) and hall.residents.any(it => it.id == beast.id and it.design != beast.design)
}

// Brings the list up to date with a change to the hall, whichever tab made it.
pub fn Removed.follow(edit self, hall: Hall) {
  spec last_seen = old @last_seen
  spec kept =
    (old @residents).filter(was => not has_returned_and_been_redesigned(was, last_seen, hall))
  claim @last_seen == hall.residents
  claim @residents.size == kept.size
  claim every i, was in kept {
    @residents[i].design == was.design
      and if hall.residents.any(it => has_returned_as(was, it, last_seen)) {
        hall.residents.has(@residents[i])
      } else {
        @residents[i] == was
      }
  }

  // Changes to those in the hall never cost a beast that's away its name, design or place.
  claim if hall.residents.all(present => last_seen.any(it => it.id == present.id)) {
    every was in old @residents { last_seen.has(was) or @residents.has(was) }
  }

  @residents = @residents.filter_map(beast => match fate_of(beast, @last_seen, hall) {
    :not_returned => some(beast)
    // It may have a new name and a new place, which it keeps if it's removed again.
    :returned(present) => some(present)
    // It leaves the list, or its old design would be offered beside it.
    :returned_and_redesigned => none
  })

  @last_seen = hall.residents
}

// What has become of a beast on the list.
type Fate = not_returned | returned(Resident) | returned_and_redesigned

fn fate_of(beast: Resident, last_seen: [Resident], hall: Hall) -> Fate {
  had_returned = last_seen.has(beast)
  if had_returned and hall.residents.any(it => it.id == beast.id and it.design != beast.design) {
    return :returned_and_redesigned
  }

  // One that was in the hall all along is another beast, even if it's been given this one's design.
  twin = hall.residents.first_where(it => it.design == beast.design) else return :not_returned
  is_newcomer = last_seen.all(it => it.id != twin.id)
  if had_returned or is_newcomer { :returned(twin) } else { :not_returned }
}

// A beast is away, and can be put back, while no beast in the hall has its design.
pub fn Removed.away_from(self, hall: Hall) -> List<Resident> {
  claim has_each_design_once(result)
  claim every away in result {
    every present in hall.residents { away.design != present.design }
  }

  // No beast that was removed is out of reach.
  claim every was in @residents {
    result.has(was) or hall.residents.any(it => it.design == was.design)
  }

  @residents.filter(was => hall.residents.all(it => it.design != was.design))
}
