// Compares a filename's clues with one student. A score is the sum of its findings' points, so what
// an officer is shown is exactly what was counted.
import ./clues { Clues }
import ./roster { Entry, Roster }
import ./words { Word }

pub table Kind    | points: Int | meaning: Str {
  roll            | 100         | "The filename has the student's roll number."
  weak_roll       | 40          | "This is the student's roll number, but could be a count or a date."
  roll_ending     | 20          | "This is the end of the student's roll number."
  name_part       | 40          | "The filename has this part of the name."
  misspelled_part | 25          | "This part of the name is spelled a little differently."
  initial         | 15          | "The filename has this part's initial."
  expanded        | 15          | "The roster's initial could stand for this word."
  bare_initial    | 5           | "The initial agrees, but no part of the name is spelled out."
  whole_name      | 10          | "Every part of the name is accounted for."
  missing_part    | 0           | "This part of the name isn't in the filename."
  extra_word      | -20         | "This word isn't in the student's name."
  extra_initial   | -10         | "This isn't one of the student's initials."
  clash           | -20         | "The filename has something else in place of a part of the name."
}

pub fn Kind.is_about_roll(self) -> Bool { self is :roll | :weak_roll | :roll_ending }

// Either text is empty if the finding is about the other alone.
pub data Finding { kind: Kind, in_filename: Str = "", in_roster: Str = "" }

// Empty if the filename has nothing in common with the student.
pub fn findings(clues: Clues, entry: Entry, roster: Roster) -> List<Finding> {
  var found = List<Finding>()
  for roll in clues.rolls {
    kind: Kind = if roll.is_weak { :weak_roll } else { :roll }
    if roll.key == entry.key {
      found.push(Finding { kind, in_filename: roll.key, in_roster: entry.student.roll })
    }
  }

  if clues.strays.first_where(stray => entry.key.ends_with(stray)) is some(ending) {
    found.push(Finding { kind: :roll_ending, in_filename: ending, in_roster: entry.student.roll })
  }

  pairs = pair_up(clues.words, entry.parts, roster)
  if clues.words.is_empty() or (found.is_empty() and pairs.is_empty()) { return found }

  is_anchored = pairs.any(pair => pair.is_spelled_out())
  for pair in pairs {
    found.push(Finding {
      kind: if is_anchored { pair.kind } else { :bare_initial },
      in_filename: clues.words[pair.word].text,
      in_roster: entry.parts[pair.part].text,
    })
  }

  for at, word in clues.words {
    if pairs.any(pair => pair.has_word(at)) { continue }
    kind: Kind = if word.is_initial() { :extra_initial } else { :extra_word }
    found.push(Finding { kind, in_filename: word.text })
  }

  for at, part in entry.parts {
    if not has_part(pairs, at) {
      found.push(Finding { kind: :missing_part, in_roster: part.text })
    }
  }

  if is_anchored and pairs.size == entry.parts.size { found.push(Finding { kind: :whole_name }) }
  if clashes(found, pairs, entry.parts) { found.push(Finding { kind: :clash }) }
  found
}

// People leave out a part of their name, or add a word to it. A filename that does both more likely
// names someone else, as "Rahul Verma" and "Priya R Sharma" do beside Rahul Sharma.
fn clashes(found: [Finding], pairs: [Pair], parts: [Word]) -> Bool {
  has_extra_word = found.any(finding => finding.kind is :extra_word)
  has_extra = has_extra_word or found.any(finding => finding.kind is :extra_initial)
  has_unconfirmed_word = has_extra_word or pairs.any(pair => pair.kind is :expanded)
  long_parts = parts.count(part => not part.is_initial())
  (has_extra and pairs.size < parts.size)
    or (has_unconfirmed_word and pairs.count(pair => pair.is_spelled_out()) < long_parts)
}

// A part of the name, and the filename's word that accounts for it, by their positions. A part
// that's split, as in "Sai Krishna" for Saikrishna, takes the next word too.
data Pair { kind: Kind, word: Size, part: Size, is_split: Bool = false }

fn Pair.is_spelled_out(self) -> Bool { @kind is :name_part | :misspelled_part }
fn Pair.has_word(self, at: Size) -> Bool { at == @word or (@is_split and at == @word + 1) }
fn has_part(pairs: [Pair], at: Size) -> Bool { pairs.any(pair => pair.part == at) }

// From the best way of pairing a word to the worst.
type Way = exact | split | misspelled | joined | by_initial

// Pairs words with parts in any order. No part is used twice.
fn pair_up(words: [Word], parts: [Word], roster: Roster) -> List<Pair> {
  var pairs = List<Pair>()
  for way in Way.all {
    for word_at, word in words {
      if pairs.any(pair => pair.has_word(word_at)) { continue }
      if way is :joined {
        pair_joined(edit pairs, word, word_at, parts, roster)
        continue
      }

      for part_at, part in parts {
        kind = likeness(way, words[word_at..], part) else continue
        is_split = way is :split
        if has_part(pairs, part_at)
            or (is_split and pairs.any(pair => pair.has_word(word_at + 1))) {
          continue
        }

        pairs.push(Pair { kind, word: word_at, part: part_at, is_split })
        break
      }
    }
  }

  pairs
}

// How the first of `words` accounts for `part`, if it does so in this way.
fn likeness(way: Way, words: [Word], part: Word) -> Kind? {
  word = words[0]
  match way {
    :exact if word.text == part.text and not part.is_initial() => :name_part
    :split if words is [_, next, ..] and part.text.strip_prefix(word.text) == some(next.text[..]) =>
      :name_part
    :misspelled if word.is_misspelling_of(part) => :misspelled_part
    :by_initial if word.letters[0] == part.letters[0] => {
      if word.is_initial() { :initial } else if part.is_initial() { :expanded } else { none }
    }
    else => none
  }
}

// Pairs a word that's all made of parts and their initials, such as "rahulsharma" or "rksharma".
fn pair_joined(edit pairs: List<Pair>, word: Word, word_at: Size, parts: [Word], roster: Roster) {
  earlier = pairs.size
  var rest: [Char] = word.letters
  while not rest.is_empty() {
    var best: Pair? = none, best_size: Size = 0
    for at, part in parts {
      if part.letters[0] != rest[0] or has_part(pairs, at) { continue }
      size: Size = if rest.first_items(part.letters.size) == part.letters {
        part.letters.size
      } else {
        1
      }

      if size > best_size {
        best = Pair { kind: if size > 1 { :name_part } else { :initial }, word: word_at, part: at }
        best_size = size
      }
    }

    pairs.push(best else break)
    rest = rest[best_size..]
  }

  // Amita is a classmate's name before it's Amit A.
  is_joined = rest.is_empty()
    and not word.is_initial()
    and not (word.letters.size >= 3 and roster.has_name_part(word.text))
  if not is_joined { pairs.truncate(earlier) }
}
