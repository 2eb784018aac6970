// Lemmas for text_file.stet.
part of text_file

proof fn parts_make_the_whole(text: Str) {
  claim text.split_inclusive('\n').flat_map(part => part.bytes) == text.bytes
  decreases text.size

  if text.find('\n') is some(at) {
    parts_make_the_whole(text[at + 1..])
    prove text.split_inclusive('\n') == [text[..at + 1]] + text[at + 1..].split_inclusive('\n')
  }
}
