import ./model

fn described(line: Str) -> Text { describe(layout_of(line)) }

test "a piece is a number if it begins with a digit, and neighbouring texts are one" {
  expect described("66a St. John's Road 45.5") == "number text number"
  expect described("12-14  Stoke-on-Trent way 7") == "number text number"
  expect described("12 5th avenue 300") == "number number text number"
  expect described("#12 oak street -8") == "text"
}

test "each separator is part of the layout" {
  expect described("Oak Street 12: 004531") == "text number : number"
  expect described("1,204;;oak\t7") == "number , number ; ; text tab number"
  expect described("oak|elm = ash/1") == "text | text = text"
}

test "a line with only spaces is blank, but a tab isn't" {
  expect described(each("", "   ", "\u{a0}")) == "blank"
  expect described(" \t ") == "tab"
}

test "any white space cuts a line, but only 0 to 9 begin a number" {
  expect described("12\u{a0}oak\u{3000}7") == "number text number"
  expect described("٤٥ ³ ７") == "text"
}

test "a line has the layout that the model says" (picks: List<u8>) {
  chars = "  09aé.-/#,;:|=\t".char_list()
  line = picks.map(pick => "{chars[pick % chars.size]}").join("")
  expect described(line) == model.layout_of(line)
}
