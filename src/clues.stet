// Reads a filename as roll numbers, name words and marks of a revision.
import text_search
import unicode
import ./addresses { Address }
import ./fillers
import ./papers { Paper }
import ./roster { Likeness, Roster }
import ./words { Piece, Word }

pub data Clues {
  rolls: List<RollClue> = [],
  strays: List<Text> = [],  // These look like roll numbers, but aren't on the roster.
  words: List<Word> = [],   // whatever may be part of a name
  // the words that are, or nearly are, a part of some student's name
  lookalikes: Map<Text, Likeness> = Map(),
  all_words: List<Text> = [],    // with those that are set aside
  whole_names: List<Text> = [],  // the letters of each student's name that the filename spells
  titles: List<Size> = [],       // the positions of the `words` that may yet be set aside as titles
  divides_a_name: Bool = false,  // A classmate's Varun has been respelled in V Arun Kumar.
  regrouped_for: Text? = none,   // the key of Priya KR, if her "Priya K R" has been respelled
  marks: Marks = Marks {},
  papers: List<Paper> = [],  // what the filename calls the file
  is_side_file: Bool = false,
  sender: SenderClue? = none,  // `read` leaves this out, since it isn't in the filename.
}

// The address that a file came from, and the key of the student that it belongs to.
pub data SenderClue { address: Address, key: Text }

pub fn Clues.with_sender(take self, address: Address, key: Str) -> Clues {
  Clues { ..self, sender: SenderClue { address, key } }
}

pub fn Clues.is_from(self, key: Str) -> Bool { @sender is some(sender) and sender.key == key }

// Whether the words went against this student before they were respelled.
pub fn Clues.clashed_as_written(self, key: Str) -> Bool {
  @divides_a_name or (@regrouped_for is some(own) and own != key)
}

pub fn Clues.is_not_a_resume(self) -> Bool {
  @is_side_file or (@papers.has(:other) and not @papers.has(:resume))
}

// Whether these are `whole` with some of its roll numbers and words left out.
pub spec fn Clues.is_part_of(self, whole: Clues) -> Bool {
  (every roll in @rolls { whole.rolls.has(roll) })
    and (every word in @words { whole.words.has(word) })
    and @strays == whole.strays
    and @lookalikes == whole.lookalikes
    and @sender == whole.sender
}

// A roll number that's on the roster. It's weak if it could as well be a count, a year or a date,
// or a classmate's roll number and a count.
pub data RollClue { key: Text, is_weak: Bool }

pub fn is_under_100(key: Str) -> Bool { key.to_u64() is some(number) and number < 100 }

// What a filename says about which revision it is.
// `updates` counts words such as "final", and `copy_number` is the 2 of "resume (2).pdf".
pub data Marks { is_draft: Bool = false, updates: Int = 0, version: Int = 0, copy_number: Int = 0 }

// The pieces of a filename, without its extension or a copy number such as "(2)". One of two
// digits is kept, since it may be a roll number.
pub fn pieces_of(filename: Str) -> List<Piece> {
  var text: Text = without_extensions(filename)
  for number in 1..=9 { text = text.replace("({number})", " ") }
  for apostrophe in ["'", "’", "‘", "`", "´", "ʼ"] { text = without_possessives(text, apostrophe) }
  words.pieces(with_words_apart(text))
}

// Only these are taken for extensions, since a name may follow a dot too, as in "R.Sharma".
const extensions = fillers.word_set("""
  pdf doc docx docm dotx odt ott rtf txt wps pages tex html htm ppt pptx odp xls xlsx
  jpg jpeg jfif png heic heif webp gif bmp tif tiff svg zip rar
  """)

// There may be several, as in "Priya.pptx.pdf". But the Md of "Khan.Md.pdf" is a name.
fn without_extensions(filename: Str) -> Str {
  var stem = filename
  loop {
    (before, after) = stem.cut_last('.')
    ending = (after else return stem).lower_ascii()
    is_markdown = ending == "md" and stem.size == filename.size
    if not (is_markdown or extensions.has(ending)) { return stem }
    stem = before
  }
}

// Divides "resumev2" and "FINALv2" before the v, but not "Gaurav2". Divides "2ndjan" after the
// ending, but not "2thomas".
fn with_words_apart(text: Str) -> Text {
  lower = text.lower_ascii()
  var spaced = ""
  for (at, char) in unicode.char_indices(text) {
    (before, after) = (lower[..at], lower[at..])
    if (begins_with_version(after) and fillers.numbered_words.any(word => before.ends_with(word)))
        or (ends_with_ordinal(before) and begins_with_fillers(after)) {
      spaced.push(' ')
    }

    spaced.push_char(char)
  }

  spaced
}

fn begins_with_version(text: Str) -> Bool {
  digit_at = text.find_in(ascii_digits) else return false
  text[..digit_at] == "v" or fillers.version_words.has(text[..digit_at])
}

const ascii_digits = ascii_set("0123456789")
const small_letters = ascii_set_where(byte => byte is 'a'..='z')

fn ends_with_ordinal(text: Str) -> Bool {
  text.get(text.size - 3) is some('0'..='9') and fillers.ordinal_endings.has(text.last_bytes(2))
}

fn begins_with_fillers(text: Str) -> Bool {
  fillers.glued.any(filler => text.starts_with(filler))
    or fillers.is_only_fillers(text[..text.skip(0, small_letters)])
}

// The s of "Priya's resume" isn't an initial.
fn without_possessives(text: Str, apostrophe: Str) -> Text {
  var kept = ""
  for at, part in text.split_text(apostrophe) {
    if at == 0 {
      kept.add(part)
    } else if begins_with_lone_s(part) {
      kept.add(" {part[1..]}")
    } else {
      kept.add("{apostrophe}{part}")
    }
  }

  kept
}

// That's so of "s CV" and "sresume", but not of "Souza", or of a roll number such as "S21".
fn begins_with_lone_s(text: Str) -> Bool {
  ['s' | 'S', ..] = text.bytes else return false
  if text.get(1) is some(next) and next.is_digit() { return false }
  rest = words.pieces(text)[0].text.trim_prefix("s")
  rest.is_empty() or fillers.is_filler(rest) or begins_with_fillers(text_search.fold(text[1..]))
}

pub fn read(filename: Str, roster: Roster) -> Clues {
  claim every roll in result.rolls { roster.find(roll.key) is not none }
  claim result.is_side_file == papers.is_side_file(filename)
  claim heeds_list(result.words, roster)

  // No roll number is overlooked, unless it begins inside another that's found.
  claim every at in 0..pieces_of(filename).size {
    if has_roll_at(pieces_of(filename), at, roster) {
      result.rolls.any(roll => is_written_over(roll.key, pieces_of(filename), at))
    }
  }

  var clues = Clues { is_side_file: papers.is_side_file(filename) }
  for number in 1..=9 {
    if filename.contains("({number})") { clues.marks.copy_number = number }
  }

  // Roll numbers go first, so that nothing else can take a piece of one.
  pieces = pieces_of(filename)
  var start = 0, at = 0
  while at < pieces.size {
    invariant heeds_list(clues.words, roster)
    invariant every done in 0..at {
      if has_roll_at(pieces, done, roster) {
        clues.rolls.any(roll => is_written_over(roll.key, pieces, done))
      }
    }

    size = longest_run(pieces[at..], roster, key => roster.find(key) is not none)
    is_version =
      size == 1 and pieces[at].text.size == 1 and at > start and is_version_mark(pieces[at - 1..])
    if size == 0 or is_version {
      prove not has_roll_at(pieces, at, roster)
      at += 1
      continue
    }

    clues.add_roll(pieces[at..at + size], roster)
    prove every inside in at..at + size {
      clues.rolls.any(roll => is_written_over(roll.key, pieces, inside))
    }

    if start < at { clues.add_others(pieces[start..at], roster) }

    // The 2 of "2nd" may be a roll number, but the nd isn't initials.
    start = if size == 1 and begins_with_ordinal(pieces[at..]) { at + 2 } else { at + size }
    at += size
  }

  clues.add_others(pieces[start..], roster)
  clues.set_titles_aside(roster)
  clues.respell(roster)
  clues
}

// A title stays if it helps spell a name, as in "Ms Dhoni" for MS Dhoni, or if no word follows it.
fn Clues.set_titles_aside(edit self, roster: Roster) {
  claim if heeds_list(old @words, roster) { heeds_list(@words, roster) }

  for removed, position in replace(edit @titles, []) {
    at = position - removed
    if at == @words.size - 1 or roster.has_whole_name(letters_of(@words)) { break }
    @words.remove(at)
  }
}

// If the words spell just one student's whole name, they're divided as the roster divides it,
// unless they're all a classmate's as they stand. Deepak isn't Deepa K if there's a Deepak Sharma.
fn Clues.respell(edit self, roster: Roster) {
  claim if heeds_list(old @words, roster) { heeds_list(@words, roster) }

  @whole_names = names_spelled_with_others(@words, @all_words, roster)
  letters = letters_of(@words)
  if roster.has_whole_name(letters) { @whole_names.push_unique(letters) }
  named = roster.only_one_called(letters) else return
  if @words.map(word => word.text) == named.written { return }
  if roster.entries.any(it => it.key != named.key and words.are_all_of(@words, it.parts)) { return }
  if words.are_all_of(@words, named.parts) {
    // Only initials are grouped another way. Alone they score so little that a classmate could then
    // outdo them, as Mohammed Khan would if M D K became Md K.
    if named.parts.all(part => part.is_initial()) { return }
    @regrouped_for = named.key
  } else {
    @divides_a_name =
      @words.any(word => is_name(word.text, roster) and joins_initials(word.text, named.written))
  }

  @words.clear()
  for word in named.written { @keep_word(word, roster) }
}

// Whether `word` is several of a name's words in a row, with initials among them.
fn joins_initials(word: Str, written: [Text]) -> Bool {
  for from in 0..written.size {
    for to in from + 2..=written.size {
      run = written[from..to]
      if run.join("") == word and run.any(it => words.is_initials(it)) { return true }
    }
  }

  false
}

fn letters_of(found: [Word]) -> Text { found.map(word => word.text).join("") }

// A name may need a word that's set aside, as Rajkumar CS does. These are the names that a run of
// `all_words` spells, and that have each of the `kept` ones in them.
fn names_spelled_with_others(kept: [Word], all_words: [Text], roster: Roster) -> List<Text> {
  var names = List<Text>()
  for from in 0..all_words.size {
    var letters = ""
    for word in all_words[from..] {
      letters.add(word)
      if letters.size > roster.longest_name { break }
      if roster.has_whole_name(letters)
          and letters.size > kept.sum(it => it.text.size)
          and kept.all(it => letters.contains(it.text)) {
        names.push_unique(letters)
      }
    }
  }

  names
}

// None of these words is on the college's list, unless it may be some of a student's name.
pub spec fn heeds_list(found: [Word], roster: Roster) -> Bool {
  every word in found {
    if roster.ignored_words.has(word.text) {
      (any entry in roster.entries { entry.written.has(word.text) })
        or (roster.may_be_a_name(word.text) returns _ and roster.may_be_a_name(word.text))
    }
  }
}

// Whether a student's roll number is written from this piece on. The 2 of "v2" isn't one.
pub spec fn has_roll_at(pieces: [Piece], at: Int, roster: Roster) -> Bool {
  if at < 0 or at >= pieces.size { return false }
  any size in 1..=pieces.size - at {
    is_version = size == 1
      and at > 0
      and pieces[at].text.size == 1
      and is_version_mark([pieces[at - 1], pieces[at]])
    not is_version
      and any entry in roster.entries { entry.key.bytes == spelled(pieces[at..][..size]) }
  }
}

// Whether `key` is written with pieces that include this one.
pub spec fn is_written_over(key: Str, pieces: [Piece], at: Int) -> Bool {
  0 <= at < pieces.size and any from in 0..=at {
    any to in at + 1..=pieces.size { key.bytes == spelled(pieces[from..to]) }
  }
}

spec fn spelled(pieces: [Piece]) -> [u8] { pieces.flat_map(piece => piece.text.bytes) }

// How many pieces from the start make the longest key that `is_wanted`, or 0 if none do.
fn longest_run(pieces: [Piece], roster: Roster, is_wanted: pure fn(Str) -> Bool) -> Size {
  claim result <= pieces.size
  claim result == 0 or any key: Text { key.bytes == spelled(pieces[..result]) and is_wanted(key) }
  claim every size in result + 1..=pieces.size {
    every key: Text {
      if key.bytes == spelled(pieces[..size]) and key.size <= roster.longest_key {
        not is_wanted(key)
      }
    }
  }

  var key = "", longest: Size = 0
  for at, piece in pieces {
    key.add(piece.text)
    prove key.bytes == spelled(pieces[..at + 1])
    if key.size > roster.longest_key { break }
    if is_wanted(key) { longest = at + 1 }
  }

  longest
}

fn joined(pieces: [Piece]) -> Text {
  claim result.bytes == spelled(pieces)

  pieces.map(piece => piece.text).join("")
}

fn Clues.add_roll(edit self, pieces: [Piece], roster: Roster) {
  key = joined(pieces)
  if @rolls.any(roll => roll.key == key) { return }
  is_small = is_under_100(key)
  is_weak = pieces.all(piece => piece.is_number) and (pieces.size > 1 or is_small or is_date(key))
  @rolls.push(RollClue { key, is_weak: is_weak or begins_with_a_roll(pieces, roster) })
}

// Whether a shorter roll number stands apart at the start, as CS1 does in "CS1 2". That may well be
// CS1's second file, and not CS12's.
fn begins_with_a_roll(pieces: [Piece], roster: Roster) -> Bool {
  for at in 1..pieces.size {
    if not pieces[at].is_attached and roster.find(joined(pieces[..at])) is not none { return true }
  }

  false
}

// Reads pieces that have no roll number of the roster's in them.
fn Clues.add_others(edit self, written: [Piece], roster: Roster) {
  claim if heeds_list(old @words, roster) { heeds_list(@words, roster) }

  pieces = with_capitals_returned(written, roster)
  var at = 0
  while at < pieces.size {
    rest = pieces[at..]
    stray = stray_size(rest, roster)
    if at > 0 and begins_with_ordinal(pieces[at - 1..]) {
      at += 1
    } else if is_version_mark(rest) {
      if rest[0].text == "v" or not may_begin_a_date(rest[1..]) { @set_version(rest[1]) }
      at += 2
    } else if begins_with_day_and_month(rest) {
      at += 1  // The month may be a name too, as May is.
    } else if begins_with_numeric_date(rest) {
      at += 3
    } else if stray > 0 {
      @strays.push_unique(joined(rest[..stray]))
      at += stray
    } else if before_degree(rest) is some(word) {
      if not word.is_empty() { @add_word(word, roster) }
      at += 1
    } else {
      if not rest[0].is_number {
        @add_paper(rest, roster)
        position = @words.size
        @add_word(rest[0].text, roster)
        if rest[0].may_be_title and @words.size > position { @titles.push(position) }
      } else if rest[0].is_bracketed
          and rest[0].text.to_int() is some(number)
          and 10 <= number <= 99 {
        @marks.copy_number = max(@marks.copy_number, number)
      } else if at > 0 and rest[0].text.size <= 2 and is_numbered(pieces[at - 1].text) {
        if not may_begin_a_date(rest) { @set_version(rest[0]) }
      }

      at += 1
    }
  }
}

// "CVfinal" is divided as "RSharma" is, into C and Vfinal. This gives a built-in word in capitals
// its last letter back, and the s of "CVs" too.
fn with_capitals_returned(written: [Piece], roster: Roster) -> List<Piece> {
  var pieces = copy written
  for at in 1..pieces.size {
    if not pieces[at].follows_capital or not pieces[at].text.is_ascii() { continue }
    (capitals, word) = (copy pieces[at - 1].text, copy pieces[at].text)
    if is_name(capitals, roster) or is_name(word, roster) or fillers.is_filler(word) { continue }
    if roster.has_whole_name(capitals + word) { continue }  // as in "CVraman"
    for size in 1..=if word.get(1) == some('s') { 2 } else { 1 } {
      (head, tail) = (capitals + word[..size], Piece { ..pieces[at], text: word[size..] })
      if fillers.ends_with_a_filler(head) and stands_alone(tail, word, pieces[at + 1..], roster) {
        pieces[at - 1].text = head
        pieces[at] = tail
        break
      }
    }
  }

  pieces.retain(piece => not piece.text.is_empty())
  pieces
}

// Whether `tail` means something without the start of its `word`. That's so of the priya of
// "CVpriya", but not of the erma of "CVerma".
fn stands_alone(tail: Piece, word: Str, later: [Piece], roster: Roster) -> Bool {
  tail.text.is_empty()
    or begins_with_fillers(tail.text)
    or begins_with_listed_word(tail.text, roster)
    or (later is [next, ..] and is_version_mark([tail, next]))
    or (begins_with_a_name(tail.text, roster) and not begins_with_a_name(word, roster))
}

// Only built-in words may follow it.
fn begins_with_listed_word(text: Str, roster: Roster) -> Bool {
  for (at, _) in unicode.char_indices(text) {
    if roster.ignored_words.has(text[..at]) and fillers.is_only_fillers(text[at..]) { return true }
  }

  roster.ignored_words.has(text)
}

// A student may be called May, but a student with the initials CV doesn't own every "cv".
fn is_name(text: Str, roster: Roster) -> Bool { text.size >= 3 and roster.has_name_part(text) }

fn begins_with_a_name(text: Str, roster: Roster) -> Bool {
  for size in 1..text.size {
    if is_name(text.first_bytes(size), roster) { return true }
  }

  text.size >= 3 and roster.likeness_to_a_name(Word(text)) is not none
}

// If the first piece ends with the B of B.Tech or the M of M.Tech, the built-in words before that.
fn before_degree(pieces: [Piece]) -> Str? {
  [first, second, ..] = pieces else return none
  if not (second.text.starts_with("tech") and fillers.is_only_fillers(second.text)) { return none }
  before = try (first.text.strip_suffix("b") else first.text.strip_suffix("m"))
  if before.is_empty() or fillers.is_only_fillers(before) { before } else { none }
}

// That's so of "2nd" and "28 th Dec", but the ND of "2 ND" and "002ND" is initials.
fn begins_with_ordinal(pieces: [Piece]) -> Bool {
  [number, ending, ..] = pieces else return false
  number.is_number
    and number.text.size <= 2
    and fillers.ordinal_endings.has(ending.text)
    and (ending.is_attached or (pieces.get(2) is some(next) and begins_with_month(next.text)))
}

fn begins_with_month(word: Str) -> Bool {
  fillers.joined_in(word) is some(found) and fillers.months.has(found[0])
}

// A v that stands apart from its number, as in "Priya V 12", is an initial.
fn is_version_mark(pieces: [Piece]) -> Bool {
  [word, number, ..] = pieces else return false
  number.is_number
    and number.text.size <= 2
    and (fillers.version_words.has(word.text) or (word.text == "v" and number.is_attached))
}

// Whether a small number after this word is a version, as in "final2".
fn is_numbered(word: Str) -> Bool {
  fillers.numbered_words.has(word) or fillers.glued.any(filler => word.ends_with(filler))
}

// The first piece is a number, as in "28th", "28 Dec" or "28-12".
fn may_begin_a_date(pieces: [Piece]) -> Bool {
  pieces[0].is_hyphened_to_number
    or (pieces.get(1) is some(next)
      and (fillers.ordinal_endings.has(next.text) or begins_with_month(next.text)))
}

fn Clues.set_version(edit self, number: Piece) {
  version = number.text.to_int() else panic("a version is one or two digits")
  @marks.version = max(@marks.version, version)
}

// How many pieces from the start look like a roll number, or 0 if none do.
fn stray_size(pieces: [Piece], roster: Roster) -> Size {
  shaped = longest_run(pieces, roster, key => roster.has_roll_shaped_like(key))
  if shaped > 0 {
    last = pieces[shaped - 1]
    is_dated = is_date(last.text) and (shaped == 1 or not last.is_attached)  // as in "CV 2027"
    if not is_dated { return shaped }
  }

  // A mistyped roll number, or another college's, has some other shape, such as "21CS45".
  if not pieces[0].is_number { return 0 }
  var size: Size = 1
  while pieces[size..] is [letters, digits, ..]
      and letters.is_attached
      and digits.is_attached
      and digits.is_number
      and not fillers.months.has(letters.text)
      and not is_version_mark(pieces[size..]) {
    size += 2
  }

  if size > 1 or (pieces[0].text.size >= 3 and not is_date(pieces[0].text)) { size } else { 0 }
}

// That's so of "7 Jan" and "07Jan2027", but not of the 2 in "final2 Jan", or of "21MAR0045".
fn begins_with_day_and_month(pieces: [Piece]) -> Bool {
  [day, month, ..] = pieces else return false
  if pieces.get(2) is some(next) and next.is_attached and next.is_number and next.text.size > 2 {
    if not is_date(next.text) { return false }
  }

  day.text.size <= 2
    and day.text.to_u64() is some(1..=31)
    and fillers.months.has(month.text)
    and (month.is_attached or not day.is_attached)
}

// A date in three numbers, such as 2027-01-07, 28.12.2026, 12-28-2026 or 28-12-26.
fn begins_with_numeric_date(pieces: [Piece]) -> Bool {
  numbers = pieces.first_items(3).filter_map(piece => piece.text.to_u64())
  [first, second, third] = numbers else return false
  is_last_number = pieces.get(3) is not some(Piece { is_number: true, .. })
  match (pieces[0].text.size, pieces[1].text.size, pieces[2].text.size) {
    (4, 1 | 2, 1 | 2) => is_day(first, second, third)
    (1 | 2, 1 | 2, 4) => is_day(third, second, first) or is_day(third, first, second)
    (1 | 2, 1 | 2, 2) => is_last_number and is_day(2000 + third, second, first)
    else => false
  }
}

// A year, or a whole date with its year first or last.
fn is_date(text: Str) -> Bool {
  number = text.to_u64() else return false
  if text.size == 4 { return 2000 <= number <= 2099 }
  text.size == 8
    and (is_day(number / 10_000, number / 100 % 100, number % 100)
      or is_day(number % 10_000, number / 10_000 % 100, number / 1_000_000))
}

fn is_day(year: u64, month: u64, day: u64) -> Bool {
  2000 <= year <= 2099 and 1 <= month <= 12 and 1 <= day <= 31
}

fn Clues.add_word(edit self, text: Str, roster: Roster) {
  claim if heeds_list(old @words, roster) { heeds_list(@words, roster) }

  @all_words.push(text)
  var rest = text
  loop {
    if is_name(rest, roster) { break }
    if fillers.is_filler(rest) { return @add_filler(rest) }
    if roster.ignored_words.has(rest) and not roster.may_be_a_name(rest) { return }
    if roster.has_initials(rest) { break }  // CVS may be no plural.
    if fillers.joined_in(rest) is some(found) and not hides_a_name(found, roster) {
      for filler in found { @add_filler(filler) }
      return
    }

    if fillers.ends_with_a_plural(rest) { rest = rest.trim_suffix("s") }
    filler = fillers.glued.first_where(it => rest.starts_with(it) or rest.ends_with(it)) else break
    @add_filler(filler)
    rest = rest.strip_prefix(filler) else rest.trim_suffix(filler)
  }

  @keep_word(rest, roster)
}

fn Clues.keep_word(edit self, text: Str, roster: Roster) {
  word = Word(text)
  if roster.likeness_to_a_name(word) is some(likeness) { @lookalikes[word.text] = likeness }
  @words.push(word)
}

fn hides_a_name(found: [Text], roster: Roster) -> Bool {
  for at in 1..found.size {
    pair = found[at - 1] + found[at]
    if is_name(pair, roster) or fillers.lookalike_names.has(pair) { return true }
  }

  found.any(word => is_name(word, roster))
}

fn Clues.add_paper(edit self, pieces: [Piece], roster: Roster) {
  paper = papers.named_first(pieces) else return

  // The CV of "CV001" isn't a word if that's the end of a roll number, such as 21CV001.
  if pieces is [word, number, ..] and number.is_number and number.is_attached {
    ending = word.text + number.text
    if roster.entries.any(entry => entry.key.ends_with(ending)) { return }
  }

  @papers.push_unique(paper)
}

fn Clues.add_filler(edit self, word: Str) {
  if fillers.update_words.has(word) { @marks.updates += 1 }
  if fillers.draft_words.has(word) { @marks.is_draft = true }
}
