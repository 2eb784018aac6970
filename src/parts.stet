// The ways to cut a line into parts, such as words or numbers, that a rule can then take.
import unicode

pub type Unit =
  | phrase       // words with only spaces between them: old mill road
  | word         // letters, with any apostrophes and hyphens inside: john's
  | number       // digits, with any points and commas inside: 1,204.5
  | digits       // digits alone
  | item         // whatever stands between spaces: 12a
  | field(Char)  // whatever stands between separators, less the spaces around it
  | line         // the whole line, less the spaces around it

// Of several rules that are equally simple, the one whose units come first here is described.
pub const units: List<Unit> = [
  :phrase,
  :word,
  :number,
  :digits,
  :item,
  :field(','),
  :field(';'),
  :field('\t'),
  :field('|'),
  :field(':'),
  :field('/'),
  :field('-'),
  :field('='),
  :line,
]

// A range of bytes in a line.
pub data Span { start: Int, end: Int }

pub fn Span.is_empty(self) -> Bool { @start == @end }

// Returns where the line's parts are, from left to right. Only a field or a line can be empty.
pub fn Unit.cut(self, line: Str) -> List<Span> {
  match self {
    :phrase => join_across(line, Unit.word.cut(line), gap => gap.bytes.all(byte => byte == ' '))
    :word => join_across(line, runs_of(line, is_letter), gap => gap is "'" | "’" | "-")
    :number => join_across(line, Unit.digits.cut(line), gap => gap is "." | ",")
    :digits => runs_of(line, char => char.is_digit())
    :item => runs_of(line, char => not char.is_space())
    :field(separator) => fields(line, separator)
    :line => [trimmed(line, 0, line.size)]
  }
}

// An accent that's stored apart from its letter counts too, so that it stays in its word.
pub fn is_letter(char: Char) -> Bool {
  unicode.is_letter(char) or unicode.category(char) is :nonspacing_mark | :spacing_mark
}

pub fn runs_of(line: Str, belongs: fn(Char) -> Bool) -> List<Span> {
  var runs = List<Span>()
  for (start, char) in unicode.char_indices(line) {
    if not belongs(char) { continue }
    end = start + char.utf8_size()
    if edit runs.last() is some(run) and run.end == start {
      run.end = end
    } else {
      runs.push(Span { start, end })
    }
  }

  runs
}

fn join_across(line: Str, spans: [Span], joins: fn(Str) -> Bool) -> List<Span> {
  var joined = List<Span>()
  for span in spans {
    if edit joined.last() is some(previous) and joins(line[previous.end..span.start]) {
      previous.end = span.end
    } else {
      joined.push(span)
    }
  }

  joined
}

// A line without the separator has no fields, so that a rule about fields doesn't handle it.
fn fields(line: Str, separator: Char) -> List<Span> {
  var found = List<Span>(), start = 0
  for (at, char) in unicode.char_indices(line) {
    if char == separator {
      found.push(trimmed(line, start, at))
      start = at + char.utf8_size()
    }
  }

  if not found.is_empty() { found.push(trimmed(line, start, line.size)) }
  found
}

fn trimmed(line: Str, from: Int, to: Int) -> Span {
  (spaces, rest) = unicode.split_prefix_where(line[from..to], char => char.is_space())
  start = from + spaces.size
  Span { start, end: start + unicode.trim(rest).size }
}
