// With only four beasts, random steps often meet the same one.
pub type Beast = Int where 4 <= it <= 7

pub type Step =
  | add(Beast, name: Text)
  | save(Beast, into: Beast, name: Text)
  | remove(Beast)
  | put_back(Beast)
  | reload

pub fn signs(hall: Hall) -> List<(Text, Int)> {
  hall.residents.map(it => (it.name, Int(it.design.neck_bones)))
}

pub fn find(hall: Hall, beast: Beast) -> Resident? {
  hall.residents.first_where(it => it.design.neck_bones == beast)
}

// The model has no ids. Each arrival gets a bay, which stands empty while its beast is away.
data Bay { name: Text, beast: Int, is_filled: Bool = true }

test "a hall agrees with a row of bays" (steps: List<Step>) {
  var hall = Hall(), bays = List<Bay>(), away = Map<Int, (Resident, Int)>()
  for step in steps {
    match step {
      :add(beast, name) => {
        hall.add(name, Design { neck_bones: beast })
        match bays.find_where(it => it.is_filled and it.beast == beast) {
          some(at) => bays[at].name = name
          none => bays.push(Bay { name, beast })
        }
      }
      :save(beast, into, name) => {
        at = bays.find_where(it => it.is_filled and it.beast == beast) else continue
        resident = find(hall, beast) else panic("it's missing")
        twin = bays.first_where(it => it.is_filled and it.beast == into and into != beast)?.name
        if twin is some(other) {
          expect hall.save_changes(resident, name, Design {
            neck_bones: into,
          }) fails Refusal.same_as(other)
        } else {
          hall.save_changes(resident, name, Design { neck_bones: into })
          bays[at] = Bay { name, beast: into }
          away.retain((_, it) => it.1 != at)
        }
      }
      :remove(beast) => if bays.find_where(it => it.is_filled and it.beast == beast) is some(at) {
        resident = find(hall, beast) else panic("it's missing")
        away[beast] = (resident, at)
        hall.remove(resident.id)
        bays[at].is_filled = false
      }
      :put_back(beast) => if away.get(beast) is some((resident, at)) {
        hall.put_back(resident)
        if not bays.any(it => it.is_filled and it.beast == beast) { bays[at].is_filled = true }
      }
      :reload => {
        read = json.try_decode<Hall>(json.encode(hall))
        expect read == hall
      }
    }

    expect signs(hall) == bays.reversed().filter(it => it.is_filled).map(it => (it.name, it.beast))
  }
}

test "changes aren't saved to a beast that has left, or to a newcomer that has its id" {
  ada = Resident { id: 1, name: "Ada", design: Design {} }
  var hall = Hall()
  expect hall.save_changes(ada, "Ada", Design { neck_bones: 5 }) fails Refusal.out_of_date
  hall.add("Newcomer", Design { neck_bones: 4 })
  expect hall.residents[0].id == ada.id
  expect hall.save_changes(ada, "Ada", Design { neck_bones: 5 }) fails Refusal.out_of_date
  expect signs(hall) == [("Newcomer", 4)]
}

test "only a beast that's named for its own species takes its new species' name" {
  (name, wanted) = each(
    ("Megavenator bipes", "Megavenator claviger"),
    ("Ada", "Ada"),
    ("Placosaurus spinicauda", "Placosaurus spinicauda"),
    ("Megavenator bipes II", "Megavenator bipes II"),
  )

  expect Resident { id: 1, name, design: Design {} }.name_with(Design { tail_tip: :club }) == wanted
}

// This is the form in which the first version saved its hall.
fn read_hall(newer_id: Int, older_id: Int, next_id: Int) -> Hall? {
  json.try_decode<Hall>(
    `{"residents":[{"id":`
      + "{newer_id}"
      + `,"name":"Noodle","design":{"neck_bones":14}},{"id":`
      + "{older_id}"
      + `,"name":"Chomper","design":{"neck_bones":9}}],"next_id":`
      + "{next_id}}"
  )
}

test "a hall that the first version saved is read as it was, and written in the same form" {
  noodle = Resident { id: 5, name: "Noodle", design: Design { neck_bones: 14 } }
  chomper = Resident { id: 2, name: "Chomper", design: Design {} }
  hall = Hall { residents: [noodle, chomper], next_id: 8 }
  expect read_hall(5, 2, 8) == hall
  written = json.encode(hall)
  expect written.starts_with(`{"residents":[{"id":5,"name":"Noodle","design":{`)
  expect written.ends_with(`}}],"next_id":8}`)
}

test "two beasts that were saved under one id are both kept, and can be told apart" {
  var hall = read_hall(1, 1, 2) else panic("it wasn't read")
  expect signs(hall) == [("Chomper", 9), ("Noodle", 14)]
  hall.remove(1)
  expect signs(hall) == [("Chomper", 9)]
}

test "whatever ids were saved, no beast is lost, and another can be added" (
  a: Int,
  b: Int,
  next: Int,
) {
  var hall = read_hall(a, b, next) else panic("it wasn't read")
  hall.add("Stumpy", Design { neck_bones: 4 })
  expect signs(hall).sorted() == [("Chomper", 9), ("Noodle", 14), ("Stumpy", 4)]
}

table Entry    | text: Str {
  sound        | `{"id":#,"name":"Beast #","design":{"neck_bones":1#}}`
  too_long     | `{"id":#,"name":"Beast #","design":{"neck_bones":99}}`
  unknown_part | `{"id":#,"name":"Beast #","design":{"skull":"beaked"}}`
  nameless     | `{"id":#,"design":{}}`
  not_a_beast  | `null`
}

type Entries = List<Entry> where it.size <= 9

test "every sound beast outlasts the damage around it" (entries: Entries, has_bad_count: Bool) {
  var texts = List<Text>(), sound = List<(Text, Int)>()
  for i, entry in entries {
    texts.push(entry.text.replace("#", "{9 - i}"))
    if entry == :sound { sound.push(("Beast {9 - i}", 19 - i)) }
  }

  count = if has_bad_count { "1.5" } else { "10" }
  damaged = `{"residents":[` + texts.join(",") + `],"next_id":` + count + "}"
  expect read(damaged) is some(hall) and signs(hall) == sound
}
