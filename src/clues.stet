// Reads a filename as roll numbers, name words and marks of a revision.
import ./roster { Likeness, Roster }
import ./words { Piece, Word }

pub data Clues {
  rolls: List<RollClue> = [],
  strays: List<Text> = [],  // These look like roll numbers, but aren't on the roster.
  words: List<Word> = [],   // whatever may be part of a name
  // the words that are, or nearly are, a part of some student's name
  lookalikes: Map<Text, Likeness> = Map(),
  marks: Marks = Marks {},
}

// A roll number that's on the roster. It's weak if it could as well be a count, a year or a date.
pub data RollClue { key: Text, is_weak: Bool }

// What a filename says about which revision it is.
// `updates` counts words such as "final", and `copy_number` is the 2 of "resume (2).pdf".
pub data Marks { is_draft: Bool = false, updates: Int = 0, version: Int = 0, copy_number: Int = 0 }

fn word_set(text: Str) -> Set<Text> { Set.of(text.words().map(word => "{word}")) }

const update_words = word_set("final finalised finalized latest new revised update updated")
const draft_words = word_set("draft old rough")
const version_words = word_set("rev revision ver version")
const resume_words = word_set("biodata cv resume resme resum resumee reume")
const months = word_set("""
  jan feb mar apr may jun jul aug sep sept oct nov dec
  january february march april june july august september october november december
  """)

const other_fillers = word_set("""
  pdf doc docx odt rtf txt jpg jpeg png compressed converted copy edited curriculum vitae profile
  my of for the roll no reg usn campus placement placements fresher batch
  btech mtech tech mba mca bca cs cse it ece eee mech civil
  """)

fn is_filler(word: Str) -> Bool {
  update_words.has(word)
    or draft_words.has(word)
    or version_words.has(word)
    or resume_words.has(word)
    or months.has(word)
    or other_fillers.has(word)
}

pub fn read(filename: Str, roster: Roster) -> Clues {
  var clues = Clues {}, text: Text = filename
  for number in 1..=9 {
    if text.contains("({number})") { clues.marks.copy_number = number }
    text = text.replace("({number})", " ")
  }

  // The s of "Priya's resume" isn't an initial.
  for apostrophe in ["'", "’"] {
    for next in [" ", "_", "-", "."] { text = text.replace("{apostrophe}s{next}", " ") }
  }

  // Roll numbers go first, so that nothing else can take a piece of one.
  pieces = words.pieces(text)
  var start = 0, at = 0
  while at < pieces.size {
    size = longest_run(pieces[at..], roster, key => roster.find(key) is not none)
    is_version =
      size == 1 and pieces[at].text.size == 1 and at > start and is_version_mark(pieces[at - 1..])
    if size == 0 or is_version {
      at += 1
      continue
    }

    clues.add_roll(pieces[at..at + size])
    clues.add_others(pieces[start..at], roster)
    at += size
    start = at
  }

  clues.add_others(pieces[start..], roster)
  clues
}

// How many pieces from the start make the longest key that `is_wanted`, or 0 if none do.
fn longest_run(pieces: [Piece], roster: Roster, is_wanted: fn(Str) -> Bool) -> Size {
  var key = "", longest: Size = 0
  for at, piece in pieces {
    key.add(piece.text)
    if key.size > roster.longest_key { break }
    if is_wanted(key) { longest = at + 1 }
  }

  longest
}

fn joined(pieces: [Piece]) -> Text { pieces.map(piece => piece.text).join("") }

fn Clues.add_roll(edit self, pieces: [Piece]) {
  key = joined(pieces)
  if @rolls.any(roll => roll.key == key) { return }
  is_small = key.to_u64() is some(number) and number < 100
  is_weak = pieces.all(piece => piece.is_number) and (pieces.size > 1 or is_small or is_date(key))
  @rolls.push(RollClue { key, is_weak })
}

// Reads pieces that have no roll number of the roster's in them.
fn Clues.add_others(edit self, pieces: [Piece], roster: Roster) {
  var at = 0
  while at < pieces.size {
    rest = pieces[at..]
    stray = stray_size(rest, roster)
    if is_version_mark(rest) {
      @set_version(rest[1])
      at += 2
    } else if stray > 0 {
      @strays.push_unique(joined(rest[..stray]))
      at += stray
    } else if rest is [first, second, ..] and first.text is "b" | "m" and second.text == "tech" {
      at += 2
    } else {
      if not rest[0].is_number {
        @add_word(rest[0].text, roster)
      } else if at > 0 and rest[0].text.size <= 2 and is_numbered(pieces[at - 1].text) {
        @set_version(rest[0])
      }

      at += 1
    }
  }
}

// A v that stands apart from its number, as in "Priya V 12", is an initial.
fn is_version_mark(pieces: [Piece]) -> Bool {
  [word, number, ..] = pieces else return false
  number.is_number
    and number.text.size <= 2
    and (version_words.has(word.text) or (word.text == "v" and number.is_attached))
}

// Whether a small number after this word is a version, as in "final2".
fn is_numbered(word: Str) -> Bool {
  update_words.has(word)
    or draft_words.has(word)
    or resume_words.has(word)
    or glued_fillers.any(filler => word.ends_with(filler))
}

fn Clues.set_version(edit self, number: Piece) {
  version = number.text.to_int() else panic("a version is one or two digits")
  @marks.version = max(@marks.version, version)
}

// How many pieces from the start look like a roll number, or 0 if none do.
fn stray_size(pieces: [Piece], roster: Roster) -> Size {
  shaped = longest_run(pieces, roster, key => roster.has_roll_shaped_like(key))
  if shaped > 0 {
    last = pieces[shaped - 1]
    is_dated = is_date(last.text) and (shaped == 1 or not last.is_attached)  // as in "CV 2027"
    if not is_dated { return shaped }
  }

  // A mistyped roll number, or another college's, has some other shape, such as "21CS45".
  if not pieces[0].is_number { return 0 }
  var size: Size = 1
  while pieces[size..] is [letters, digits, ..]
      and letters.is_attached
      and digits.is_attached
      and digits.is_number
      and not months.has(letters.text)
      and not is_version_mark(pieces[size..]) {
    size += 2
  }

  if size > 1 or (pieces[0].text.size >= 3 and not is_date(pieces[0].text)) { size } else { 0 }
}

// A year, or a whole date with its year first or last.
fn is_date(text: Str) -> Bool {
  number = text.to_u64() else return false
  if text.size == 4 { return 2000 <= number <= 2099 }
  text.size == 8
    and (is_day(number / 10_000, number / 100 % 100, number % 100)
      or is_day(number % 10_000, number / 10_000 % 100, number / 1_000_000))
}

fn is_day(year: u64, month: u64, day: u64) -> Bool {
  2000 <= year <= 2099 and 1 <= month <= 12 and 1 <= day <= 31
}

// These are also found at either end of a word, as in "rahulresumefinal".
const glued_fillers: List<Text> = ["resume", "final", "updated", "latest", "cv"]

fn Clues.add_word(edit self, text: Str, roster: Roster) {
  var rest = text
  loop {
    // A student may be called May, but a student with the initials CV doesn't own every "cv".
    if rest.size >= 3 and roster.has_name_part(rest) { break }
    if is_filler(rest) { return @add_filler(rest) }
    filler = glued_fillers.first_where(it => rest.starts_with(it) or rest.ends_with(it)) else break
    @add_filler(filler)
    rest = rest.strip_prefix(filler) else rest.trim_suffix(filler)
  }

  word = Word(rest)
  if roster.likeness_to_a_name(word) is some(likeness) { @lookalikes[word.text] = likeness }
  @words.push(word)
}

fn Clues.add_filler(edit self, word: Str) {
  if update_words.has(word) { @marks.updates += 1 }
  if draft_words.has(word) { @marks.is_draft = true }
}
