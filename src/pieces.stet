// The operations. A rule is a list of pieces, and it rewrites a line by joining what they make of
// it.
import unicode
import ./parts { Span, Unit }

// `from_start(1)` is the first part, and `from_end(1)` is the last.
pub type Position = from_start(Ordinal) | from_end(Ordinal)
pub type Ordinal = Size where it >= 1

pub spec fn Position.nth(self) -> Int {
  match self {
    :from_start(nth) | :from_end(nth) => nth
  }
}

// One part of a line, or a run of parts with whatever stands between them.
pub data Selection { unit: Unit, first: Position, last: Position }

pub type Change =
  | as_is
  | upper
  | lower
  | capitalized
  | initial
  | padded(Ordinal)  // with just enough leading zeros to have this many digits

pub type Piece = fixed(Char) | taken(Selection, Change)

// The simplest rule is the one whose pieces cost least. A letter or digit costs more as fixed text
// than when it's taken from the line, since it's unlikely to be in both places by chance.
pub fn Piece.cost(self) -> Int {
  match self {
    :fixed(char) => if parts.is_letter(char) or char.is_digit() { 3 } else { 0 }
    :taken(selection, change) => {
      // A phrase is a run of words. If it were cheaper than other runs, it would have no rival, and
      // "12a oak street" would be given the street "a oak street" without a question.
      is_run = selection.first != selection.last or selection.unit is :phrase
      taking = if is_run { 3 } else { 2 }
      if change is :as_is { taking } else { taking + 1 }
    }
  }
}

pub fn Piece.apply(self, line: Str) -> Text? {
  match self {
    :fixed(char) => "{char}"
    :taken(selection, change) => change.apply(try selection.find(line, selection.unit.cut(line)))
  }
}

// A line that many pieces are applied to. `Piece.apply` would cut all of it again for each of them.
pub type CutLine { pub readonly text: Str, cuts: Map<Unit, List<Span>> = Map() }
  claim every unit, spans in @cuts { spans == unit.cut(@text) }

pub fn CutLine.new(text: Str) -> CutLine { CutLine { text } }

pub fn CutLine.apply(edit self, piece: Piece) -> Text? {
  claim result == piece.apply(@text) and @text == old @text

  :taken(selection, change) = piece else return piece.apply(@text)
  unit = selection.unit
  if not @cuts.has(unit) { @cuts[unit] = unit.cut(@text) }
  change.apply(try selection.find(@text, @cuts[unit]))
}

// `spans` is the line as this selection's unit cuts it. An empty field counts as missing, so a
// run can't begin or end on one.
pub fn Selection.find(self, line: Str, spans: [Span]) -> Str? {
  first = try @first.index_among(spans.size)
  last = try @last.index_among(spans.size)
  if first > last or spans[first].is_empty() or spans[last].is_empty() { return none }
  line[spans[first].start..spans[last].end]
}

fn Position.index_among(self, count: Size) -> Int? {
  match self {
    :from_start(nth) if nth <= count => nth - 1
    :from_end(nth) if nth <= count => count - nth
    else => none
  }
}

pub fn Change.apply(self, text: Str) -> Text? {
  match self {
    :as_is => text
    :upper => unicode.upper(text)
    :lower => unicode.lower(text)
    :capitalized => capitalize(text)
    :initial => initial(text)
    :padded(width) => pad(text, width)
  }
}

// A letter after a digit or an apostrophe doesn't begin a word: "5th Avenue", "St John's Road".
fn capitalize(text: Str) -> Text {
  var capitalized = "", is_inside_word = false
  for char in unicode.lower(text).chars {
    capitalized.push_char(if is_inside_word { char } else { unicode.title_char(char) })
    if char is not '\'' | '’' { is_inside_word = parts.is_letter(char) or char.is_digit() }
  }

  capitalized
}

fn initial(text: Str) -> Text? {
  first = unicode.first_graphemes(text, 1)
  if first.char_list().any(parts.is_letter) { capitalize(first) } else { none }
}

// Pads the whole part of a number such as 45 or 45.5. A number that's too long is never cut.
fn pad(number: Str, width: Ordinal) -> Text? {
  claim if result is some(padded) { are_digits(padded.bytes, 0, width) }

  (whole, fraction) = number.cut('.')
  if not is_digits(whole) or (fraction is some(digits) and not is_digits(digits)) { return none }
  (_, significant) = unicode.split_prefix_where(whole, char => char == '0')
  significant.pad_start(width, '0') + number[whole.size..]
}

fn is_digits(text: Str) -> Bool {
  not text.is_empty() and text.bytes.all(byte => byte.is_digit())
}

pub spec fn are_digits(text: [u8], from: Int, to: Int) -> Bool {
  0 <= from <= to <= text.size and every at in from..to { '0' <= text[at] <= '9' }
}
