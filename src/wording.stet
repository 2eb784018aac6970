// Puts a rule into words, as a template: [last word, upper case]: [number 1, 4 digits]
import ./parts { Unit }
import ./pieces { Change, Piece, Position, Selection }

pub fn describe(rule: [Piece]) -> Text {
  var template = ""
  for piece in rule {
    match piece {
      :fixed(char) => template.push_char(char)
      :taken(selection, change) =>
        template.add("[{selection_name(selection)}{change_suffix(change)}]")
    }
  }

  if template.is_empty() { "[an empty line]" } else { template }
}

fn selection_name(selection: Selection) -> Text {
  first = part_name(selection.unit, selection.first)
  last = part_name(selection.unit, selection.last)
  range = if first == last { first } else { "{first} to {last}" }
  match selection.unit {
    :line => "whole line"
    :field('\t') => "{range} by tabs"
    :field(separator) => "{range} by \"{separator}\""
    else => range
  }
}

fn part_name(unit: Unit, position: Position) -> Text {
  match position {
    :from_start(nth) => "{noun(unit)} {nth}"
    :from_end(1) => "last {noun(unit)}"
    :from_end(nth) => "{noun(unit)} {nth} from the end"
  }
}

table noun(unit: Unit) -> Str {
  :phrase   => "phrase"
  :word     => "word"
  :number   => "number"
  :digits   => "digit group"
  :item     => "item"
  :field(_) => "field"
  :line     => "line"
}

fn change_suffix(change: Change) -> Text {
  match change {
    :as_is => ""
    :upper => ", upper case"
    :lower => ", lower case"
    :capitalized => ", capitalized"
    :initial => ", initial"
    :padded(1) => ", no leading zeros"
    :padded(width) => ", {width} digits"
  }
}
