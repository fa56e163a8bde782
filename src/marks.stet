// What a filename says about which revision it is.
import ./dates
import ./fillers
import ./words { Piece }

// `updates` counts words such as "final", and `copy_number` is the 2 of "resume (2).pdf".
pub data Marks { is_draft: Bool = false, updates: Int = 0, version: Int = 0, copy_number: Int = 0 }

pub fn Marks.add_filler(edit self, word: Str) {
  if fillers.update_words.has(word) { @updates += 1 }
  if fillers.draft_words.has(word) { @is_draft = true }
}

// A copy number of one digit can be nothing else, so it's read from the whole filename, and taken
// out before that's divided. One of two digits may be a roll number, so it's left for `add_number`.
pub fn short_copy_number(filename: Str) -> Int {
  for number in reverse 1..=9 {
    if filename.contains("({number})") { return number }
  }

  0
}

pub fn without_short_copy_numbers(filename: Str) -> Text {
  if not filename.has('(') { return filename }
  var text: Text = filename
  for number in 1..=9 { text = text.replace("({number})", " ") }
  text
}

// The piece at this position is a number that's no part of a roll number or a date. It may be a
// copy number, as in "(12)", or else a version, as in "final2".
pub fn Marks.add_number(edit self, pieces: [Piece], at: Size) {
  piece = pieces[at]
  if piece.is_bracketed and piece.text.to_int() is some(number) and 10 <= number <= 99 {
    @copy_number = max(@copy_number, number)
  } else if at > 0
      and piece.text.size <= 2
      and is_numbered(pieces[at - 1].text)
      and not dates.may_begin_a_date(pieces[at..]) {
    @add_version(piece)
  }
}

// Whether a small number after this word is a version, as in "final2".
fn is_numbered(word: Str) -> Bool {
  fillers.numbered_words.has(word) or fillers.glued.any(filler => word.ends_with(filler))
}

// A v that stands apart from its number, as in "Priya V 12", is an initial.
pub fn is_version_mark(pieces: [Piece]) -> Bool {
  [word, number, ..] = pieces else return false
  number.is_number
    and number.text.size <= 2
    and (fillers.version_words.has(word.text) or (word.text == "v" and number.is_attached))
}

// The pieces begin with a version mark. The 2 of "ver2 Dec" is a day, but that of "v2 Dec" isn't.
pub fn Marks.add_version_mark(edit self, pieces: [Piece]) {
  if pieces[0].text == "v" or not dates.may_begin_a_date(pieces[1..]) { @add_version(pieces[1]) }
}

fn Marks.add_version(edit self, number: Piece) {
  version = number.text.to_int() else panic("a version is one or two digits")
  @version = max(@version, version)
}
