// The swappable parts, drawn by hand as SVG paths. Each is 100 units long, faces right, and is
// fixed to the spine at (0, 0).
import ../rules/parts { Armor, Skull, TailTip }

// The layers, from the back to the front. The jaw is drawn shut, and opened by `gape` degrees.
pub data Cast {
  behind: Text = "",
  jaw_teeth: Text = "",
  jaw: Text = "",
  gape: Int = 0,
  teeth: Text = "",
  bone: Text = "",
  holes: Text = "",
  horns: Text = "",
  grooves: Text = "",
}

pub fn skull(kind: Skull) -> Cast {
  match kind {
    :hunter => hunter
    :fisher => fisher
    :grazer => grazer
    :crested => crested
    :domed => domed
    :horned => horned
  }
}

const hunter = Cast {
  jaw_teeth: teeth(52, 92, 6, 11, -8),
  jaw: "M2 9Q14 3 30 6T60 10L94 9Q96 16 88 19Q62 20 44 24T12 25Q1 20 2 9Z",
  gape: 12,
  teeth: teeth(44, 98, 6, 2, 14),
  bone: "M0 2Q-6-18 2-29L15-32Q22-39 29-33Q35-38 41-31Q68-28 87-21Q102-15 99 3Q76 9 56 6T30 10Q18 4 5 13Z",
  holes: "M7-23Q14-28 15-19Q11-13 16-4Q12 3 7 0Q9-12 7-23ZM22-25Q29-31 34-23Q34-16 30-13Q31-3 27-3Q23-4 25-14Q20-18 22-25ZM41-21Q54-24 64-13Q66-5 54-4L42-4Q38-12 41-21ZM69-12q5-3 6 3t-6 2ZM82-15Q91-16 93-8Q86-6 82-15Z",
  grooves: "M46-26Q64-24 78-19M60 1h2M69 2h2M78 1h2M87 0h2",
}

const fisher = Cast {
  jaw_teeth: teeth(48, 98, 5, 8, -6),
  jaw: "M1 7Q14 2 32 5T80 8Q92 4 98 7Q99 14 90 14Q60 13 38 16T10 19Q0 15 1 7Z",
  gape: 11,
  teeth: teeth(44, 99, 5, 1, 9),
  bone: "M0 2Q-5-12 3-20Q18-26 31-21Q35-31 42-27Q44-18 52-15Q72-8 86-8Q100-11 100 3Q92 5 86 2Q66 6 48 4T26 7Q14 3 4 10Z",
  holes: "M5-14q6-4 7 2t0 10q-6 3-6-2ZM18-15q6-6 10 1q0 8-5 12q-4-5-5-13ZM34-12Q46-13 54-4Q44 0 34-2ZM62-6q8-1 11 3q-7 1-11-3Z",
  grooves: "M35-21l2-5M39-19l1-5M89-3h1M94-2h1",
}

const grazer = Cast {
  jaw_teeth: teeth(64, 96, 4, 13, -6),
  jaw: "M4 10Q20 5 40 10T96 12Q98 22 88 23Q60 20 42 24T12 23Q3 19 4 10Z",
  gape: 6,
  teeth: teeth(62, 98, 4, 6, 9),
  bone: "M0 3Q-7-14 4-25Q12-32 23-31Q30-50 47-45Q62-40 65-20Q72-13 88-11Q102-7 99 8Q72 10 52 7T28 9Q16 6 7 14Z",
  holes: "M12-20Q21-28 28-18Q28-8 20-3Q11-9 12-20ZM34-33Q43-44 53-34Q60-24 56-17Q42-17 34-33ZM35-14Q44-13 49-3Q40 1 33-2ZM4-10q4 0 8 13q-7 2-8-13Z",
  grooves: "M62-10Q74-5 86-5M68 3h2M78 3h2M88 2h2",
}

const crested = Cast {
  jaw_teeth: teeth(36, 72, 3, 13, -4),
  jaw: "M4 10Q18 2 32 11L74 12Q86 16 97 14Q97 22 86 23Q60 26 40 27T12 23Q3 19 4 10Z",
  gape: 4,
  teeth: teeth(36, 72, 3, 7, 6),
  bone: "M0 3Q-5-14 6-24Q-10-38-36-43Q-47-48-40-56Q-32-60-8-52Q26-41 50-25Q68-10 86-5Q103 0 100 12Q86 13 74 8L32 9Q18 5 7 14Z",
  holes: "M19-16Q27-24 34-14Q33-4 26-1Q19-6 19-16ZM6-13q6-5 7 2l1 12q-7 4-8-14ZM64-6Q78-5 87 3Q73 4 64-6Z",
  grooves: "M-35-51Q10-42 58-11M40-2Q50-5 58 2M90 5l1 5M95 5l1 5",
}

const domed = Cast {
  behind: "M2-30L-17-38L-3-19L-20-18L-2-7ZM78-17L86-31L88-12L97-19L94-3Z",
  jaw_teeth: teeth(50, 86, 4, 13, -4),
  jaw: "M5 10Q22 4 40 11L93 12Q92 19 82 20Q58 23 40 26T12 23Q4 19 5 10Z",
  gape: 5,
  teeth: teeth(50, 90, 4, 7, 6),
  bone: "M0 3Q-9-14 0-30Q8-58 38-56Q66-53 72-25Q84-16 93-8Q102 0 98 13L90 8L34 9Q20 5 8 14Z",
  holes: "M36-15Q46-24 54-13Q53-2 44-1Q36-5 36-15ZM13-12q7-4 9 3l2 10q-10 3-11-13ZM80-5q8-2 9 6q-8 1-9-6Z",
  grooves: "M2-26q4 6 9 0q4 6 9 0q4 5 9-1q5 5 9-1q5 4 9 0q4 5 9 1q5 6 11 2M20-44Q30-52 43-49M63-12h2M68-6h2",
}

const horned = Cast {
  behind: "M42-18Q62-42 88-52Q70-34 56-10Z",
  jaw_teeth: teeth(50, 77, 3, 16, -4),
  jaw: "M20 14Q34 8 48 15L80 15L94 12Q92 24 78 25Q54 28 36 27Q21 25 20 14Z",
  gape: 4,
  teeth: teeth(50, 77, 3, 11, 6),
  bone: "M2 2L-5-3L-2-9L-11-15L-7-22L-15-30L-8-35L-13-45L-4-46L-4-56L5-52L11-59L15-50Q28-38 36-22Q54-19 66-11Q86-12 95-2Q103 8 97 21Q93 12 82 12L46 13L36 23L29 12Q14 14 2 2Z",
  holes: "M38-9Q45-15 50-7Q49 1 43 1Q37-2 38-9ZM72-3Q82-7 87 2Q84 9 75 7ZM23-1q6-3 7 5q-6 3-7-5Z",
  horns: "M35-18Q62-38 98-40Q70-29 53-12Q43-19 35-18ZM72-10Q80-18 87-25Q88-15 86-7Z",
  grooves: "M26-16L7-44M22-12L-3-33M19-7L0-18M89 9Q92 4 91-2",
}

pub fn armor(kind: Armor) -> Cast {
  match kind {
    :bare => Cast {}
    :plates => Cast {
      bone: "M-12-16Q-30-28-36-52Q-26-82-9-100Q18-84 31-56Q28-30 12-16Z",
      grooves: "M0-24L-7-82M-6-26L-22-54M6-26L16-58",
    }
    :spikes => Cast {
      bone: "M-10-14Q-7-60-20-100Q8-62 11-14Q0-8-10-14Z",
      grooves: "M1-22Q0-50-8-72",
    }
    :studs => Cast {
      bone: "M-46-52Q-34-92-12-122Q26-96 44-52Q0-34-46-52Z",
      grooves: "M-2-54L-10-100",
    }
  }
}

pub fn tail_tip(kind: TailTip) -> Cast {
  match kind {
    :plain => Cast {}
    :spiked => Cast {
      behind: "M8 2Q-24-18-56-52Q-16-32 20-3ZM38 2Q26-30 20-72Q40-34 51 0Z",
      bone: "M2 5Q-40-2-80-22Q-34-18 10-5ZM24 3Q0-28-20-70Q14-36 37-1Z",
    }
    :club => Cast {
      behind: "M-52-16Q-82-18-82 0T-52 16Z",
      bone: "M4-2Q0-32-32-32T-66-2ZM4 2Q0 32-32 32T-66 2Z",
      grooves: "M-14-14q-8-10-20-9M-46-14h2M-30-10h2M-18 14h2M-34 20h2M-48 12h2",
    }
    :mace => Cast {
      behind: "M-8-12L-5-35L-26-22L-39-44L-50-22L-73-30L-66-10L-88 0L-66 10L-72 28L-50 20L-39 35L-27 21L-6 30L-8 12Z",
      bone: "M3 0Q-4-27-36-27T-72 0Q-68 26-36 26T3 0Z",
      grooves: "M-22-22L-28-8L-20 6L-26 22M-28-8L-46-7L-54-20M-46-7L-52 8L-44 23M-52 8L-68 6M-20 6L-4 4",
    }
  }
}

// A place or a distance on a cast, in its own units.
type Units = Int where -100 <= it <= 100

// A row of teeth along the line at y. They point up if `height` is negative.
fn teeth(from: Units, to: Units, width: Units, y: Units, height: Units) -> Text {
  require from <= to, width > 0

  "M{from} {y}"
    + "l1 {height}q{width - 1} {-height / 3} {width - 1} {-height}".repeat((to - from) / width)
    + "Z"
}
