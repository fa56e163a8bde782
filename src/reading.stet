// Reads all of a filename but the roster's roll numbers, from left to right.
import ./dates
import ./marks { Marks, is_version_mark }
import ./papers { Paper }
import ./roll_numbers
import ./roster { Roster }
import ./sifting { heeds_list }
import ./words { Piece, Word }

// What's found, before titles and whole names are settled.
pub data Reading {
  strays: List<Text> = [],
  words: List<Word> = [],      // whatever may be part of a name, as it's written
  all_words: List<Text> = [],  // with those that are set aside
  titles: List<Size> = [],     // the positions of the `words` that may be titles
  marks: Marks,
  papers: List<Paper> = [],
}

// `runs` has the filename's pieces that are around its roll numbers.
pub fn Reading.new(filename: Str, runs: [[Piece]], roster: Roster) -> Reading {
  claim heeds_list(result.words, roster)

  var reading = Reading { marks: Marks { copy_number: marks.short_copy_number(filename) } }
  for run in runs {
    pieces = sifting.with_capitals_returned(run, roster)
    var at = 0
    while at < pieces.size { at += reading.add_next(pieces, at, roster) }
  }

  reading
}

// Reads whatever begins at this position, and returns how many pieces it took.
fn Reading.add_next(edit self, pieces: [Piece], at: Size, roster: Roster) -> Size {
  claim if heeds_list(old @words, roster) { heeds_list(@words, roster) }

  // Dates and versions go first, since "07Jan2027" or "ver2" may have a roll number's shape.
  if dates.size_at(pieces, at) is some(size) { return size }
  rest = pieces[at..]
  if is_version_mark(rest) {
    @marks.add_version_mark(rest)
    return 2
  }

  // An unknown roll number goes next, or the "ME" of "22ME001" would be read as a name.
  if roll_numbers.stray_size(rest, roster) is some(size) {
    @strays.push_unique(roll_numbers.joined(rest[..size]))
    return size
  }

  if rest[0].is_number { @marks.add_number(pieces, at) } else { @add_letters(rest, roster) }
  1
}

// Reads the first piece, which isn't a number.
fn Reading.add_letters(edit self, pieces: [Piece], roster: Roster) {
  claim if heeds_list(old @words, roster) { heeds_list(@words, roster) }

  if sifting.before_degree(pieces) is some(word) {
    if not word.is_empty() { @add_word(word, roster) }
    return
  }

  @add_paper(pieces, roster)
  position = @words.size
  @add_word(pieces[0].text, roster)
  if pieces[0].may_be_title and @words.size > position { @titles.push(position) }
}

fn Reading.add_word(edit self, text: Str, roster: Roster) {
  claim if heeds_list(old @words, roster) { heeds_list(@words, roster) }

  @all_words.push(text)
  if sifting.sift(text, roster, edit @marks) is some(word) { @words.push(word) }
}

fn Reading.add_paper(edit self, pieces: [Piece], roster: Roster) {
  paper = papers.named_first(pieces) else return

  // The CV of "CV001" isn't a word if that's the end of a roll number, such as 21CV001.
  if pieces is [word, number, ..] and number.is_number and number.is_attached {
    ending = word.text + number.text
    if roster.entries.any(entry => entry.key.ends_with(ending)) { return }
  }

  @papers.push_unique(paper)
}
