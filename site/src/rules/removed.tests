import ./design { Design }
import ./roster { Step, find, signs }

// The model keeps a diary of this tab's removals, and the name that each beast had last. A design
// is borrowed while it's in the hall only because it was saved to some other beast.
test "the beasts on offer agree with a diary, whichever tab acts" (steps: List<(Step, Bool)>) {
  var hall = Hall(), removed = Removed(), diary = List<Int>(), last_names = Map<Int, Text>()
  var borrowed = Set<Int>()
  for (step, is_this_tab) in steps {
    match step {
      :add(beast, name) => {
        hall.add(name, Design { neck_bones: beast })
        if not borrowed.has(beast) { last_names[beast] = name }
      }
      :save(beast, into, name) => {
        resident = find(hall, beast) else continue
        if find(hall, into) is not none { continue }
        hall.save_changes(resident, name, Design { neck_bones: into })
        if not borrowed.has(beast) { diary.retain(it => it != beast) }
        _ = borrowed.swap_remove(beast)
        borrowed.add(into)
      }
      :remove(beast) => {
        resident = find(hall, beast) else continue
        hall.remove(resident.id)
        _ = borrowed.swap_remove(beast)
        if is_this_tab {
          removed.add(resident)
          last_names[beast] = resident.name
          diary.push(beast)
        }
      }
      :put_back(beast) => {
        offers = removed.away_from(hall)
        hall.put_back(offers.first_where(it => it.design.neck_bones == beast) else continue)
      }
      :reload => {
        removed = Removed()
        diary.clear()
      }
    }

    removed.follow(hall)
    var expected = List<(Text, Int)>()
    for beast in reverse diary {
      if (signs(hall) + expected).any(it => it.1 == beast) { continue }
      expected.push((last_names[beast], beast))
    }

    expect removed.away_from(hall).map(it => (it.name, Int(it.design.neck_bones))) == expected
  }
}
