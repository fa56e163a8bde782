// Reads a filename as roll numbers, name words and marks of a revision.
import ./addresses { Address }
import ./dates
import ./filenames { pieces_of }
import ./papers { Paper }
import ./roll_numbers { RollClue, has_roll_at, is_written_over }
import ./roster { Likeness, Roster }
import ./sifting { heeds_list }
import ./words { Piece, Word }
import ./marks { Marks, is_version_mark }

pub data Clues {
  rolls: List<RollClue> = [],
  strays: List<Text> = [],  // These look like roll numbers, but aren't on the roster.
  words: List<Word> = [],   // whatever may be part of a name
  // the words that are, or nearly are, a part of some student's name
  lookalikes: Map<Text, Likeness> = Map(),
  all_words: List<Text> = [],    // with those that are set aside
  whole_names: List<Text> = [],  // the letters of each student's name that the filename spells
  titles: List<Size> = [],       // the positions of the `words` that may yet be set aside as titles
  divides_a_name: Bool = false,  // A classmate's Varun has been respelled in V Arun Kumar.
  regrouped_for: Text? = none,   // the key of Priya KR, if her "Priya K R" has been respelled
  marks: Marks = Marks {},
  papers: List<Paper> = [],  // what the filename calls the file
  is_side_file: Bool = false,
  sender: SenderClue? = none,  // `read` leaves this out, since it isn't in the filename.
}

// The address that a file came from, and the key of the student that it belongs to.
pub data SenderClue { address: Address, key: Text }

pub fn Clues.with_sender(take self, address: Address, key: Str) -> Clues {
  Clues { ..self, sender: SenderClue { address, key } }
}

pub fn Clues.is_from(self, key: Str) -> Bool { @sender is some(sender) and sender.key == key }

// Whether the words went against this student before they were respelled.
pub fn Clues.clashed_as_written(self, key: Str) -> Bool {
  @divides_a_name or (@regrouped_for is some(own) and own != key)
}

pub fn Clues.is_not_a_resume(self) -> Bool {
  @is_side_file or (@papers.has(:other) and not @papers.has(:resume))
}

// Whether these are `whole` with some of its roll numbers and words left out.
pub spec fn Clues.is_part_of(self, whole: Clues) -> Bool {
  (every roll in @rolls { whole.rolls.has(roll) })
    and (every word in @words { whole.words.has(word) })
    and @strays == whole.strays
    and @lookalikes == whole.lookalikes
    and @sender == whole.sender
}

pub fn read(filename: Str, roster: Roster) -> Clues {
  claim every roll in result.rolls { roster.find(roll.key) is not none }
  claim result.is_side_file == papers.is_side_file(filename)
  claim heeds_list(result.words, roster)

  // No roll number is overlooked, unless it begins inside another that's found.
  claim every at in 0..pieces_of(filename).size {
    if has_roll_at(pieces_of(filename), at, roster) {
      result.rolls.any(roll => is_written_over(roll.key, pieces_of(filename), at))
    }
  }

  var clues = Clues { is_side_file: papers.is_side_file(filename) }
  clues.marks.copy_number = marks.short_copy_number(filename)

  // Roll numbers go first, so that nothing else can take a piece of one.
  pieces = pieces_of(filename)
  split = roll_numbers.split(pieces, roster)
  clues.rolls = split.rolls
  for others in split.others { clues.add_others(others, roster) }
  clues.set_titles_aside(roster)
  clues.respell(roster)
  clues
}

// A title stays if it helps spell a name, as in "Ms Dhoni" for MS Dhoni, or if no word follows it.
fn Clues.set_titles_aside(edit self, roster: Roster) {
  claim if heeds_list(old @words, roster) { heeds_list(@words, roster) }

  for removed, position in replace(edit @titles, []) {
    at = position - removed
    if at == @words.size - 1 or roster.has_whole_name(letters_of(@words)) { break }
    @words.remove(at)
  }
}

// If the words spell just one student's whole name, they're divided as the roster divides it,
// unless they're all a classmate's as they stand. Deepak isn't Deepa K if there's a Deepak Sharma.
fn Clues.respell(edit self, roster: Roster) {
  claim if heeds_list(old @words, roster) { heeds_list(@words, roster) }

  @whole_names = names_spelled_with_others(@words, @all_words, roster)
  letters = letters_of(@words)
  if roster.has_whole_name(letters) { @whole_names.push_unique(letters) }
  named = roster.only_one_called(letters) else return
  if @words.map(word => word.text) == named.written { return }
  if roster.entries.any(it => it.key != named.key and words.are_all_of(@words, it.parts)) { return }
  if words.are_all_of(@words, named.parts) {
    // Only initials are grouped another way. Alone they score so little that a classmate could then
    // outdo them, as Mohammed Khan would if M D K became Md K.
    if named.parts.all(part => part.is_initial()) { return }
    @regrouped_for = named.key
  } else {
    @divides_a_name =
      @words.any(word => roster.is_name(word.text) and joins_initials(word.text, named.written))
  }

  @words.clear()
  for word in named.written { @keep_word(Word(word), roster) }
}

// Whether `word` is several of a name's words in a row, with initials among them.
fn joins_initials(word: Str, written: [Text]) -> Bool {
  for from in 0..written.size {
    for to in from + 2..=written.size {
      run = written[from..to]
      if run.join("") == word and run.any(it => words.is_initials(it)) { return true }
    }
  }

  false
}

fn letters_of(found: [Word]) -> Text { found.map(word => word.text).join("") }

// A name may need a word that's set aside, as Rajkumar CS does. These are the names that a run of
// `all_words` spells, and that have each of the `kept` ones in them.
fn names_spelled_with_others(kept: [Word], all_words: [Text], roster: Roster) -> List<Text> {
  var names = List<Text>()
  for from in 0..all_words.size {
    var letters = ""
    for word in all_words[from..] {
      letters.add(word)
      if letters.size > roster.longest_name { break }
      if roster.has_whole_name(letters)
          and letters.size > kept.sum(it => it.text.size)
          and kept.all(it => letters.contains(it.text)) {
        names.push_unique(letters)
      }
    }
  }

  names
}

// Reads pieces that have no roll number of the roster's in them.
fn Clues.add_others(edit self, written: [Piece], roster: Roster) {
  claim if heeds_list(old @words, roster) { heeds_list(@words, roster) }

  pieces = sifting.with_capitals_returned(written, roster)
  var at = 0
  while at < pieces.size { at += @add_next(pieces, at, roster) }
}

// Reads whatever begins at this position, and returns how many pieces it took.
fn Clues.add_next(edit self, pieces: [Piece], at: Size, roster: Roster) -> Size {
  claim if heeds_list(old @words, roster) { heeds_list(@words, roster) }

  // Dates and versions go first, since "07Jan2027" or "ver2" may have a roll number's shape.
  if dates.size_at(pieces, at) is some(size) { return size }
  rest = pieces[at..]
  if is_version_mark(rest) {
    @marks.add_version_mark(rest)
    return 2
  }

  // An unknown roll number goes next, or the "ME" of "22ME001" would be read as a name.
  if roll_numbers.stray_size(rest, roster) is some(size) {
    @strays.push_unique(roll_numbers.joined(rest[..size]))
    return size
  }

  if rest[0].is_number { @marks.add_number(pieces, at) } else { @add_letters(rest, roster) }
  1
}

// Reads the first piece, which isn't a number.
fn Clues.add_letters(edit self, pieces: [Piece], roster: Roster) {
  claim if heeds_list(old @words, roster) { heeds_list(@words, roster) }

  if sifting.before_degree(pieces) is some(word) {
    if not word.is_empty() { @add_word(word, roster) }
    return
  }

  @add_paper(pieces, roster)
  position = @words.size
  @add_word(pieces[0].text, roster)
  if pieces[0].may_be_title and @words.size > position { @titles.push(position) }
}

fn Clues.add_word(edit self, text: Str, roster: Roster) {
  claim if heeds_list(old @words, roster) { heeds_list(@words, roster) }

  @all_words.push(text)
  sifted = sifting.sift(text, roster)
  for filler in sifted.built_in { @marks.add_filler(filler) }
  if sifted.kept is some(word) { @keep_word(word, roster) }
}

fn Clues.keep_word(edit self, take word: Word, roster: Roster) {
  if roster.likeness_to_a_name(word) is some(likeness) { @lookalikes[word.text] = likeness }
  @words.push(word)
}

fn Clues.add_paper(edit self, pieces: [Piece], roster: Roster) {
  paper = papers.named_first(pieces) else return

  // The CV of "CV001" isn't a word if that's the end of a roll number, such as 21CV001.
  if pieces is [word, number, ..] and number.is_number and number.is_attached {
    ending = word.text + number.text
    if roster.entries.any(entry => entry.key.ends_with(ending)) { return }
  }

  @papers.push_unique(paper)
}
