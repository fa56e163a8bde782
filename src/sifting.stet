// Tells the words that are set aside, whether they're built in or on the college's list, from those
// that may be some of a name.
import unicode
import ./fillers
import ./marks { Marks, is_version_mark }
import ./roster { Roster }
import ./words { Piece, Word }

// Returns what's left of a word to compare with names, and adds its built-in words to `marks`. They
// are taken off its ends, as in "rahulresumefinal", until the rest is known or has no more of them.
pub fn sift(text: Str, roster: Roster, edit marks: Marks) -> Word? {
  claim if result is some(word) { heeds_list([word], roster) }

  var rest = text
  loop {
    match kind_of(rest, roster) {
      :name => return Word(rest)
      :built_in => marks.add_filler(rest)
      :joined(built_in) => for filler in built_in { marks.add_filler(filler) }
      :listed => {}
      :unknown => {
        (filler, shorter) = fillers.cut_glued(rest) else return Word(rest)
        marks.add_filler(filler)
        rest = shorter
        continue
      }
    }

    return none
  }
}

// `joined` holds the built-in words that it's made of.
type Kind = name | built_in | joined(List<Text>) | listed | unknown

// A word may pass several of these tests, and the first one wins.
fn kind_of(word: Str, roster: Roster) -> Kind {
  // A student called May keeps her name, though it's a built-in word too.
  if roster.is_name(word) { return :name }

  // This is before the list, so that a listed "draft" still marks a draft.
  if fillers.is_filler(word) { return :built_in }

  // This is before initials, so that a listed RV is set aside even beside Priya R V.
  if roster.ignored_words.has(word) and not roster.may_be_a_name(word) { return :listed }

  // This is before joined words, so that a student's CVS isn't the plural of CV.
  if roster.has_initials(word) { return :name }

  found = fillers.joined_in(word) else return :unknown
  if hides_a_name(found, roster) { :unknown } else { :joined(found) }
}

fn hides_a_name(found: [Text], roster: Roster) -> Bool {
  for at in 1..found.size {
    pair = found[at - 1] + found[at]
    if roster.is_name(pair) or fillers.lookalike_names.has(pair) { return true }
  }

  found.any(word => roster.is_name(word))
}

// If the first piece ends with the B of B.Tech or the M of M.Tech, the built-in words before that.
pub fn before_degree(pieces: [Piece]) -> Str? {
  [first, second, ..] = pieces else return none
  if not (second.text.starts_with("tech") and fillers.is_only_fillers(second.text)) { return none }
  before = try (first.text.strip_suffix("b") else first.text.strip_suffix("m"))
  if before.is_empty() or fillers.is_only_fillers(before) { before } else { none }
}

// "CVfinal" is divided as "RSharma" is, into C and Vfinal. This gives a built-in word in capitals
// its last letter back, and the s of "CVs" too.
pub fn with_capitals_returned(written: [Piece], roster: Roster) -> List<Piece> {
  var pieces = copy written
  for at in 1..pieces.size {
    if not pieces[at].follows_capital or not pieces[at].text.is_ascii() { continue }
    (capitals, word) = (copy pieces[at - 1].text, copy pieces[at].text)
    if roster.is_name(capitals) or roster.is_name(word) or fillers.is_filler(word) { continue }
    if roster.has_whole_name(capitals + word) { continue }  // as in "CVraman"
    for size in 1..=if word.get(1) == some('s') { 2 } else { 1 } {
      (head, tail) = (capitals + word[..size], Piece { ..pieces[at], text: word[size..] })
      if fillers.ends_with_a_filler(head) and stands_alone(tail, word, pieces[at + 1..], roster) {
        pieces[at - 1].text = head
        pieces[at] = tail
        break
      }
    }
  }

  pieces.retain(piece => not piece.text.is_empty())
  pieces
}

// Whether `tail` means something without the start of its `word`. That's so of the priya of
// "CVpriya", but not of the erma of "CVerma".
fn stands_alone(tail: Piece, word: Str, later: [Piece], roster: Roster) -> Bool {
  tail.text.is_empty()
    or fillers.begins_with_fillers(tail.text)
    or begins_with_listed_word(tail.text, roster)
    or (later is [next, ..] and is_version_mark([tail, next]))
    or (begins_with_a_name(tail.text, roster) and not begins_with_a_name(word, roster))
}

// Only built-in words may follow it.
fn begins_with_listed_word(text: Str, roster: Roster) -> Bool {
  for (at, _) in unicode.char_indices(text) {
    if roster.ignored_words.has(text[..at]) and fillers.is_only_fillers(text[at..]) { return true }
  }

  roster.ignored_words.has(text)
}

fn begins_with_a_name(text: Str, roster: Roster) -> Bool {
  for size in 1..text.size {
    if roster.is_name(text.first_bytes(size)) { return true }
  }

  text.size >= 3 and roster.likeness_to_a_name(Word(text)) is not none
}

// None of these words is on the college's list, unless it may be some of a student's name.
pub spec fn heeds_list(found: [Word], roster: Roster) -> Bool {
  every word in found {
    if roster.ignored_words.has(word.text) {
      (any entry in roster.entries { entry.written.has(word.text) })
        or (roster.may_be_a_name(word.text) returns _ and roster.may_be_a_name(word.text))
    }
  }
}
