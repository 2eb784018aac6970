// The operations, their costs, layouts and the rule about left-out words, written again from
// README.md and NOTES.md for tests to compare with. It shares only the types with the code. Keep it
// that way, or one slip would change both.
//
// It knows just the letters a to z and é.
import ./parts { Unit }
import ./pieces { Change, Piece, Position, Selection }
import ./rules { Rules }
import ./search { Example }

pub const separators = ",;:|/-=\t"

pub fn units() -> List<Unit> {
  plain: List<Unit> = [:line, :item, :digits, :number, :word, :phrase]
  plain + separators.char_list().map(separator => Unit.field(separator))
}

fn is_letter(char: Char) -> Bool { char is 'a'..='z' | 'A'..='Z' | 'é' | 'É' }
fn is_digit(char: Char) -> Bool { char is '0'..='9' }
fn is_space(char: Char) -> Bool { char is ' ' | '\t' }

fn lower(char: Char) -> Char {
  if char == 'É' { 'é' } else { char.lower_ascii() }
}

fn upper(char: Char) -> Char {
  if char == 'é' { 'É' } else { char.upper_ascii() }
}

fn text_of(chars: [Char]) -> Text {
  var text = ""
  for char in chars { text.push_char(char) }
  text
}

fn is_between(line: [Char], at: Int, is_wanted: fn(Char) -> Bool) -> Bool {
  0 < at < line.size - 1 and is_wanted(line[at - 1]) and is_wanted(line[at + 1])
}

fn is_in_part(unit: Unit, line: [Char], at: Int) -> Bool {
  char = line[at]
  match unit {
    :digits => is_digit(char)
    :number => is_digit(char) or (char is '.' | ',' and is_between(line, at, is_digit))
    :word => is_letter(char) or (char is '\'' | '’' | '-' and is_between(line, at, is_letter))
    :phrase => if char == ' ' {
      is_letter(line[..at].last_where(other => other != ' ') else ' ')
        and is_letter(line[at..].first_where(other => other != ' ') else ' ')
    } else {
      is_in_part(:word, line, at)
    }
    :item => not is_space(char)
    :field(separator) => char != separator
    :line => true
  }
}

// A line as one unit cuts it. Each part is a range of characters.
pub type Cut { chars: List<Char>, parts: List<(Int, Int)> }

pub fn Cut.new(unit: Unit, line: Str) -> Cut {
  chars = line.char_list()
  var found = List<(Int, Int)>(), start = 0
  for at in 0..=chars.size {
    if at < chars.size and is_in_part(unit, chars, at) { continue }
    var end = at
    while start < end and is_space(chars[start]) { start += 1 }
    while start < end and is_space(chars[end - 1]) { end -= 1 }
    if start < end or unit is :field(_) | :line { found.push((start, end)) }
    start = at + 1
  }

  if unit is :field(separator) and not chars.has(separator) { found.clear() }
  Cut { chars, parts: found }
}

pub fn Cut.size(self) -> Size { @parts.size }

fn Cut.part(self, position: Position) -> (Int, Int)? {
  (start, end) = match position {
    :from_start(nth) => try @parts.get(nth - 1)
    :from_end(nth) => try @parts.get(@parts.size - nth)
  }

  if start == end { none } else { (start, end) }
}

pub fn Cut.run(self, first: Position, last: Position) -> Text? {
  (start, _) = try @part(first)
  (_, end) = try @part(last)
  if start < end { text_of(@chars[start..end]) } else { none }
}

pub fn changed(text: Str, change: Change) -> Text? {
  chars = text.char_list()
  match change {
    :as_is => text
    :upper => text_of(chars.map(upper))
    :lower => text_of(chars.map(lower))
    :capitalized => text_of(List.filled_by(chars.size, at => {
      before = chars[..at].last_where(char => char is not '\'' | '’') else ' '
      if is_letter(before) or is_digit(before) { lower(chars[at]) } else { upper(chars[at]) }
    }))
    :initial => if is_letter(chars[0]) { "{upper(chars[0])}" } else { none }
    :padded(width) => padded(text, width)
  }
}

fn padded(text: Str, width: Int) -> Text? {
  halves = text.split('.').list()
  is_number = halves.all(half => not half.is_empty() and half.char_list().all(is_digit))
  if halves.size > 2 or not is_number { return none }

  var whole = Text(halves[0])
  while whole.size > width and whole.starts_with("0") { whole = Text(whole[1..]) }
  while whole.size < width { whole = "0{whole}" }
  if halves.size == 2 { "{whole}.{halves[1]}" } else { whole }
}

pub fn made_by(piece: Piece, line: Str) -> Text? {
  match piece {
    :fixed(char) => "{char}"
    :taken(Selection { unit, first, last }, change) =>
      changed(try Cut(unit, line).run(first, last), change)
  }
}

pub fn cost(piece: Piece) -> Int {
  match piece {
    :fixed(char) => if is_letter(char) or is_digit(char) { 3 } else { 0 }
    :taken(Selection { unit, first, last }, change) => {
      is_one_part = first == last and unit != :phrase
      (if is_one_part { 2 } else { 3 }) + (if change == :as_is { 0 } else { 1 })
    }
  }
}

// The first `count` parts, and the last `count`.
pub fn positions(count: Size) -> List<Position> {
  List.filled_by(count, at => Position.from_start(at + 1))
    + List.filled_by(count, at => Position.from_end(at + 1))
}

pub fn changes(widest: Size) -> List<Change> {
  plain: List<Change> = [:as_is, :upper, :lower, :capitalized, :initial]
  plain + List.filled_by(widest, at => Change.padded(at + 1))
}

pub fn paths_into(found: Rules, node: Int) -> List<List<Piece>> {
  if node == 0 { return [[]] }
  found.nodes[node].flat_map(link => paths_into(found, link.from).map(rule => rule + [link.piece]))
}

fn words_of(text: Str) -> List<Text> {
  var spaced = "", before = ' '
  for char in text.chars {
    if is_digit(char) != is_digit(before) { spaced.push(' ') }
    spaced.push_char(if is_letter(char) or is_digit(char) { char } else { ' ' })
    before = char
  }

  spaced.words().map(word => Text(word))
}

// Zeros are put in front of both words, to make them equally long.
fn is_same_word(one: Str, other: Str) -> Bool {
  width = one.size + other.size
  changed(one.pad_start(width, '0'), :lower) == changed(other.pad_start(width, '0'), :lower)
}

fn has_word(words: [Text], word: Str) -> Bool { words.any(other => is_same_word(word, other)) }

fn left_out(line: Str, rewrite: Str) -> List<Text> {
  var found = List<Text>()
  for word in words_of(line) {
    if not has_word(words_of(rewrite) + found, word) { found.push(word) }
  }

  found
}

// The left-out words that she's warned of. If there are none, the prediction is marked ~ only if
// its layout has no example.
pub fn words_to_warn_of(examples: [Example], line: Str, prediction: Str) -> List<Text> {
  by_example = examples.map(example => left_out(example.original, example.rewritten))
  words = left_out(line, prediction)
  if by_example.all(theirs => words.size <= theirs.size) { return [] }
  words.filter(word => not by_example.any(theirs => has_word(theirs, word)))
}

// The layout as the screen spells it.
pub fn layout_of(line: Str) -> Text {
  var spaced = Text(line)
  for mark in ",;:|=\t".chars { spaced = spaced.replace("{mark}", " {mark} ") }
  names = spaced.split(' ').filter(piece => not piece.is_empty()).map(piece => match piece {
    "," | ";" | ":" | "|" | "=" => Text(piece)
    "\t" => "tab"
    else => if is_digit(piece.char_list()[0]) { "number" } else { "text" }
  })

  var layout = names.join(" ")
  while layout.contains("text text") { layout = layout.replace("text text", "text") }
  if layout.is_empty() { "blank" } else { layout }
}
