// Reads a filename as roll numbers, name words and marks of a revision.
import ./addresses { Address }
import ./filenames { pieces_of }
import ./marks { Marks }
import ./papers { Paper }
import ./reading { Reading }
import ./roll_numbers { RollClue, has_roll_at, is_written_over }
import ./roster { Likeness, Roster }
import ./sifting { heeds_list }
import ./whole_names { Clash }
import ./words { Word }

pub data Clues {
  rolls: List<RollClue> = [],
  strays: List<Text> = [],  // These look like roll numbers, but aren't on the roster.
  words: List<Word> = [],   // whatever may be part of a name
  // the words that are, or nearly are, a part of some student's name
  lookalikes: Map<Text, Likeness> = Map(),
  whole_names: List<Text> = [],  // the letters of each student's name that the filename spells
  clash_as_written: Clash = :nobody,
  marks: Marks = Marks {},
  papers: List<Paper> = [],  // what the filename calls the file
  is_side_file: Bool = false,
  sender: SenderClue? = none,  // `read` leaves this out, since it isn't in the filename.
}

// The address that a file came from, and the key of the student that it belongs to.
pub data SenderClue { address: Address, key: Text }

// None if there's no sender, or it's no student's address.
pub fn SenderClue.find(sender: Address?, roster: Roster) -> SenderClue? {
  address = try sender
  SenderClue { address, key: (try roster.owner_of(address)).key }
}

pub fn Clues.with_sender(take self, take sender: SenderClue?) -> Clues { Clues { ..self, sender } }

pub fn Clues.is_from(self, key: Str) -> Bool { @sender is some(sender) and sender.key == key }

pub fn Clues.is_not_a_resume(self) -> Bool {
  @is_side_file or (@papers.has(:other) and not @papers.has(:resume))
}

// Whether these are `whole` with some of its roll numbers and words left out.
pub spec fn Clues.is_part_of(self, whole: Clues) -> Bool {
  (every roll in @rolls { whole.rolls.has(roll) })
    and (every word in @words { whole.words.has(word) })
    and @strays == whole.strays
    and @lookalikes == whole.lookalikes
    and @sender == whole.sender
}

pub fn read(filename: Str, roster: Roster) -> Clues {
  claim every roll in result.rolls { roster.find(roll.key) is not none }
  claim result.is_side_file == papers.is_side_file(filename)
  claim heeds_list(result.words, roster)

  // No roll number is overlooked, unless it begins inside another that's found.
  claim every at in 0..pieces_of(filename).size {
    if has_roll_at(pieces_of(filename), at, roster) {
      result.rolls.any(roll => is_written_over(roll.key, pieces_of(filename), at))
    }
  }

  // Roll numbers go first, so that nothing else can take a piece of one. Whole names go last, since
  // they're spelled by the words that are left.
  pieces = pieces_of(filename)
  split = roll_numbers.split(pieces, roster)
  rest = Reading(filename, split.others, roster)
  settled = whole_names.settle(rest.words, rest.titles, rest.all_words, roster)
  Clues {
    rolls: split.rolls,
    strays: rest.strays,
    lookalikes: lookalikes_among(settled.words, roster),
    words: settled.words,
    whole_names: settled.names,
    clash_as_written: settled.clash,
    marks: rest.marks,
    papers: rest.papers,
    is_side_file: papers.is_side_file(filename),
  }
}

fn lookalikes_among(found: [Word], roster: Roster) -> Map<Text, Likeness> {
  var lookalikes = Map<Text, Likeness>()
  for word in found {
    if roster.likeness_to_a_name(word) is some(likeness) { lookalikes[word.text] = likeness }
  }

  lookalikes
}
