// The rule for a filename that spells a student's whole name, letter for letter and in order. Its
// words are divided as the roster has that name, unless that could wrong someone, and it doesn't go
// to a student who's called otherwise.
import ./clues { Clues }
import ./roll_numbers { is_under_100 }
import ./roster { Entry, Roster }
import ./sifting { heeds_list }
import ./words { Word }

pub data Settled {
  words: List<Word>,  // the ones to score
  names: List<Text>,  // the letters of each student's name that the filename spells
  clash: Clash = :nobody,
}

// The students whose names the words went against before they were divided again. `all_but` holds
// a key.
pub type Clash = nobody | all_but(Text) | everyone

pub fn Clash.is_with(self, key: Str) -> Bool {
  match self {
    :nobody => false
    :all_but(own) => own != key
    :everyone => true
  }
}

// `found` may be parts of a name, and `titles` has the positions of those that may be titles
// instead. `all_words` also has the ones that were set aside.
pub fn settle(
  take found: List<Word>,
  titles: [Size],
  all_words: [Text],
  roster: Roster,
) -> Settled {
  claim if heeds_list(found, roster) { heeds_list(result.words, roster) }

  written = without_titles(found, titles, roster)
  letters = letters_of(written)
  var names = names_spelled_with_others(written, all_words, roster)
  if roster.has_whole_name(letters) { names.push_unique(letters) }

  named = roster.only_one_called(letters) else return Settled { words: written, names }
  match division_of(written, named, roster) {
    :the_rosters | :a_classmates | :only_initials => Settled { words: written, names }
    :initials_regrouped => Settled { words: words_of(named), names, clash: :all_but(named.key) }
    :joined_into_a_name => Settled { words: words_of(named), names, clash: :everyone }
    :other => Settled { words: words_of(named), names }
  }
}

// How a filename divides one student's whole name. The first of these that applies counts.
type Division =
  | the_rosters
  // The words are all a classmate's, as "Deepak" is Deepak Sharma's, though it spells Deepa K.
  | a_classmates
  // The name is only initials, grouped another way. Those score so little that a classmate could
  // outdo the roster's grouping, as Mohammed Khan would if "M D K" became Md K.
  | only_initials
  // Just its initials are grouped another way, as in "Priya K R" for Priya KR.
  | initials_regrouped
  // Initials are joined into a name on the roster, as in "Varun Kumar" for V Arun Kumar, beside
  // Varun Nair.
  | joined_into_a_name
  | other

fn division_of(written: [Word], named: Entry, roster: Roster) -> Division {
  if written.map(word => word.text) == named.written {
    :the_rosters
  } else if roster.entries.any(it => it.key != named.key and words.are_all_of(written, it.parts)) {
    :a_classmates
  } else if words.are_all_of(written, named.parts) {
    if named.parts.all(part => part.is_initial()) { :only_initials } else { :initials_regrouped }
  } else if written.any(it => roster.is_name(it.text) and joins_initials(it.text, named.written)) {
    :joined_into_a_name
  } else {
    :other
  }
}

// A classmate can outscore a student's own name, as Mohammed Khan does Md K's. Only a sender, or a
// roll number that's no guess, makes up for that.
pub fn spells_another_name(found: Clues, leader: Entry) -> Bool {
  found.sender is none
    and found.rolls.all(roll => is_under_100(roll.key))
    and found.whole_names.any(name => name != leader.letters())
}

// A title stays if it helps spell a name, as in "Ms Dhoni" for MS Dhoni, or if no word follows it.
fn without_titles(take found: List<Word>, titles: [Size], roster: Roster) -> List<Word> {
  claim if heeds_list(found, roster) { heeds_list(result, roster) }

  var kept = found
  for removed, position in titles {
    at = position - removed
    if at == kept.size - 1 or roster.has_whole_name(letters_of(kept)) { break }
    kept.remove(at)
  }

  kept
}

// A name may need a word that's set aside, as Rajkumar CS does. These are the names that a run of
// `all_words` spells, and that have each of the `kept` ones in them.
fn names_spelled_with_others(kept: [Word], all_words: [Text], roster: Roster) -> List<Text> {
  var names = List<Text>()
  for from in 0..all_words.size {
    var letters = ""
    for word in all_words[from..] {
      letters.add(word)
      if letters.size > roster.longest_name { break }
      if roster.has_whole_name(letters)
          and letters.size > kept.sum(it => it.text.size)
          and kept.all(it => letters.contains(it.text)) {
        names.push_unique(letters)
      }
    }
  }

  names
}

// Whether `word` is several of a name's words in a row, with initials among them.
fn joins_initials(word: Str, written: [Text]) -> Bool {
  for from in 0..written.size {
    for to in from + 2..=written.size {
      run = written[from..to]
      if run.join("") == word and run.any(it => words.is_initials(it)) { return true }
    }
  }

  false
}

fn letters_of(found: [Word]) -> Text { found.map(word => word.text).join("") }

fn words_of(named: Entry) -> List<Word> { named.written.map(text => Word(text)) }
