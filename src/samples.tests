// Meter notes for the tests. The first two are retyped as examples.
pub const notes: List<Text> = [
  "12 oak street 4531",
  "7 elm road 88",
  "140 mill lane 7",
  "no access",
  "12a oak street 45",
  "9b elm road 301",
  "3 park avenue 12",
]

pub const three_notes: List<Text> = notes[..2] + ["3 ash lane 9"]

pub const oak = "Oak Street 12: 004531"
pub const elm = "Elm Road 7: 000088"

// The first two of these are retyped in the same way, which leaves out "est".
pub const remarks: List<Text> = [
  "12 oak street 4531 est",
  "7 elm road 88",
  "9 ash lane 17 LEAK call back",
  "3 mill lane 5 EST",
  "140 mill lane 0007",
  "4 elm road 60 leak",
]

// Once the first two are retyped, these have lines marked →, !, ? and ~.
pub const untidy_notes: List<Text> = [remarks[0]] + notes[1..] + [remarks[2], remarks[5]]

// What she wants of each of those.
pub const tidy_notes: List<Text> = [
  oak,
  elm,
  "Mill Lane 140: 000007",
  "no access",
  "Oak Street 12a: 000045",
  "Elm Road 9b: 000301",
  "Park Avenue 3: 000012",
  "Ash Lane 9: 000017",
  "Elm Road 4: 000060",
]

// Notes in three layouts. The first two are retyped in the same way.
pub const mixed: List<Text> = [
  "12 oak street 4531",
  "7 elm road 88",
  "140 MILL LANE 7",
  "905, 3 ash lane",
  "61, 28 park avenue",
  "20417, 9 high street",
  "no access",
  "gate locked",
  "31 old mill road 66",
  "8, 14 broadway",
]

// The first two of these are retyped in the same way, which teaches nothing about capitals.
pub const capitals: List<Text> = [
  "12 Oak Street 4531",
  "7 Elm Road 88",
  "140 MILL LANE 7",
  "3 ash lane 905",
  "28 PARK AVENUE 61",
  "9 High Street 20417",
]

pub const mill = "Mill Lane 140: 000007"
