import ./design { Design }
import ./roster { signs }

// This is the form in which the first version saved its hall.
fn read_hall(newer_id: Int, older_id: Int, next_id: Int) -> Hall? {
  json.try_decode<Hall>(
    `{"residents":[{"id":`
      + "{newer_id}"
      + `,"name":"Noodle","design":{"neck_bones":14}},{"id":`
      + "{older_id}"
      + `,"name":"Chomper","design":{"neck_bones":9}}],"next_id":`
      + "{next_id}}"
  )
}

test "a hall that the first version saved is read as it was, and written in the same form" {
  noodle = Resident { id: 5, name: "Noodle", design: Design { neck_bones: 14 } }
  chomper = Resident { id: 2, name: "Chomper", design: Design {} }
  hall = read_hall(5, 2, 8) else panic("it wasn't read")
  expect hall.residents == [noodle, chomper]
  written = json.encode(hall)
  expect written.starts_with(`{"residents":[{"id":5,"name":"Noodle","design":{`)
  expect written.ends_with(`}}],"next_id":8}`)
}

test "two beasts that were saved under one id are both kept, and can be told apart" {
  var hall = read_hall(1, 1, 2) else panic("it wasn't read")
  expect signs(hall) == [("Chomper", 9), ("Noodle", 14)]
  hall.remove(1)
  expect signs(hall) == [("Chomper", 9)]
}

test "whatever ids were saved, no beast is lost, and another can be added" (
  a: Int,
  b: Int,
  next: Int,
) {
  var hall = read_hall(a, b, next) else panic("it wasn't read")
  hall.add("Stumpy", Design { neck_bones: 4 })
  expect signs(hall).sorted() == [("Chomper", 9), ("Noodle", 14), ("Stumpy", 4)]
}

table Entry    | text: Str {
  sound        | `{"id":#,"name":"Beast #","design":{"neck_bones":1#}}`
  too_long     | `{"id":#,"name":"Beast #","design":{"neck_bones":99}}`
  unknown_part | `{"id":#,"name":"Beast #","design":{"skull":"beaked"}}`
  nameless     | `{"id":#,"design":{}}`
  not_a_beast  | `null`
}

type Entries = List<Entry> where it.size <= 9

test "every sound beast outlasts the damage around it" (entries: Entries, has_bad_count: Bool) {
  var texts = List<Text>(), sound = List<(Text, Int)>()
  for i, entry in entries {
    texts.push(entry.text.replace("#", "{9 - i}"))
    if entry == :sound { sound.push(("Beast {9 - i}", 19 - i)) }
  }

  count = if has_bad_count { "1.5" } else { "10" }
  damaged = `{"residents":[` + texts.join(",") + `],"next_id":` + count + "}"
  expect read(damaged) is some(hall) and signs(hall) == sound
}
