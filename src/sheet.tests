import ./samples { elm, notes, oak }

fn taught() -> Sheet {
  var sheet = Sheet(notes)
  sheet.decide(0, :teach(oak))
  sheet.decide(1, :teach(elm))
  sheet
}

test "one example offers nothing" {
  var sheet = Sheet(notes)
  sheet.decide(0, :teach(oak))
  expect sheet.lessons.of_file.offered is none and sheet.lines[2].state == :open(none)
}

test "two examples bring predictions and marks, and rewrite nothing" {
  sheet = taught()
  expect sheet.lines[2].prediction() == "Mill Lane 140: 000007"
  expect sheet.lines[3].is_unhandled() and sheet.lines[4].is_disputed()
  expect sheet.texts()[2..].join("\n") == notes[2..].join("\n")
}

test "accepting leaves unhandled, disputed and kept lines alone" {
  var sheet = taught()
  sheet.decide(6, :keep)
  sheet.accept(0, notes.size)
  expect sheet.texts()[..3] == [oak, elm, "Mill Lane 140: 000007"]
  expect sheet.texts()[3..].join("\n") == notes[3..].join("\n")
}

test "a third example refines the rule, and resetting it takes that back" {
  var sheet = taught()
  sheet.decide(4, :teach("Oak Street 12A: 000045"))
  expect sheet.lines[5].prediction() == "Elm Road 9B: 000301"
  sheet.decide(4, :reset)
  expect sheet == taught()
}

test "an odd example withdraws its layout's rule, until it's kept as a one-off" {
  var sheet = taught()
  sheet.decide(6, :teach("CALL BACK"))
  expect sheet.lines[2].state == :open(:conflicting)
  sheet.decide(6, :keep)
  expect sheet.lessons == taught().lessons and sheet.lines[6].text() == "CALL BACK"
}

test "an odd example withdraws the file's rule, but not another layout's" {
  var sheet = Sheet(notes + ["gate locked"])
  for (at, typed) in [(0, oak), (1, elm), (3, "CALL BACK")] { sheet.decide(at, :teach(typed)) }
  expect sheet.lessons.of_file.offered is none and sheet.lines[7].is_untaught()
  expect sheet.lines[2] == taught().lines[2]
  sheet.decide(3, :keep)
  expect sheet.lessons == taught().lessons and sheet.lines[3].text() == "CALL BACK"
}

test "a new rule doesn't change a line that was accepted" {
  var sheet = taught()
  sheet.accept(2, 3)
  sheet.decide(0, :teach("12"))
  sheet.decide(1, :teach("7"))
  expect sheet.lines[2].text() == "Mill Lane 140: 000007" and sheet.lines[6].prediction() == "3"
}

test "hundreds of untidy notes take two examples and a few answers" {
  streets = [
    ("oak street", "Oak Street"),
    ("ELM ROAD", "Elm Road"),
    ("broadway", "Broadway"),
    ("old mill road", "Old Mill Road"),
    ("5th avenue", "5th Avenue"),
    ("st. john's road", "St. John's Road"),
  ]
  var originals = List<Text>(), wanted = List<Text>()
  for at in 0..300 {
    (street, tidy_street) = streets[at % streets.size]
    house = if at % 7 == 6 { "{at}a" } else { "{at + 1}" }
    reading = 88 + at * 791
    originals.push("{house} {street} {reading}")
    wanted.push("{tidy_street} {house}: {reading.zero_pad(6)}")
  }

  var sheet = Sheet(originals)
  for at in 0..2 { sheet.decide(at, :teach(wanted[at])) }
  while sheet.lines.find_where(line => line.is_disputed()) is some(at) {
    sheet.decide(at, :teach(wanted[at]))
  }

  sheet.accept(0, originals.size)
  expect sheet.texts().join("\n") == wanted.join("\n") and sheet.example_count() <= 6
}
