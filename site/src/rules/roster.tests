// With only four beasts, random steps often meet the same one.
pub type Beast = Int where 4 <= it <= 7

pub type Step =
  | add(Beast, name: Text)
  | save(Beast, into: Beast, name: Text)
  | remove(Beast)
  | put_back(Beast)
  | reload

pub fn signs(hall: Hall) -> List<(Text, Int)> {
  hall.residents.map(it => (it.name, Int(it.design.neck_bones)))
}

pub fn find(hall: Hall, beast: Beast) -> Resident? {
  hall.residents.first_where(it => it.design.neck_bones == beast)
}

// The model has no ids. Each arrival gets a bay, which stands empty while its beast is away.
data Bay { name: Text, beast: Int, is_filled: Bool = true }

test "a hall agrees with a row of bays" (steps: List<Step>) {
  var hall = Hall(), bays = List<Bay>(), away = Map<Int, (Resident, Int)>()
  for step in steps {
    match step {
      :add(beast, name) => {
        hall.add(name, Design { neck_bones: beast })
        match bays.find_where(it => it.is_filled and it.beast == beast) {
          some(at) => bays[at].name = name
          none => bays.push(Bay { name, beast })
        }
      }
      :save(beast, into, name) => {
        at = bays.find_where(it => it.is_filled and it.beast == beast) else continue
        resident = find(hall, beast) else panic("it's missing")
        twin = bays.first_where(it => it.is_filled and it.beast == into and into != beast)?.name
        if twin is some(other) {
          expect hall.save_changes(resident, name, Design {
            neck_bones: into,
          }) fails Refusal.same_as(other)
        } else {
          hall.save_changes(resident, name, Design { neck_bones: into })
          bays[at] = Bay { name, beast: into }
          away.retain((_, it) => it.1 != at)
        }
      }
      :remove(beast) => if bays.find_where(it => it.is_filled and it.beast == beast) is some(at) {
        resident = find(hall, beast) else panic("it's missing")
        away[beast] = (resident, at)
        hall.remove(resident.id)
        bays[at].is_filled = false
      }
      :put_back(beast) => if away.get(beast) is some((resident, at)) {
        hall.put_back(resident)
        if not bays.any(it => it.is_filled and it.beast == beast) { bays[at].is_filled = true }
      }
      :reload => {
        read = json.try_decode<Hall>(json.encode(hall))
        expect read == hall
      }
    }

    expect signs(hall) == bays.reversed().filter(it => it.is_filled).map(it => (it.name, it.beast))
  }
}

test "changes aren't saved to a beast that has left, or to a newcomer that has its id" {
  ada = Resident { id: 1, name: "Ada", design: Design {} }
  var hall = Hall()
  expect hall.save_changes(ada, "Ada", Design { neck_bones: 5 }) fails Refusal.out_of_date
  hall.add("Newcomer", Design { neck_bones: 4 })
  expect hall.residents[0].id == ada.id
  expect hall.save_changes(ada, "Ada", Design { neck_bones: 5 }) fails Refusal.out_of_date
  expect signs(hall) == [("Newcomer", 4)]
}

test "only a beast that's named for its own species takes its new species' name" {
  (name, wanted) = each(
    ("Megavenator bipes", "Megavenator claviger"),
    ("Ada", "Ada"),
    ("Placosaurus spinicauda", "Placosaurus spinicauda"),
    ("Megavenator bipes II", "Megavenator bipes II"),
  )

  expect Resident { id: 1, name, design: Design {} }.name_with(Design { tail_tip: :club }) == wanted
}
