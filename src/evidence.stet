// Compares a filename's clues with one student. A score is the sum of its findings' points, so what
// an officer is shown is exactly what was counted.
import ./clues { Clues }
import ./contradiction { contradicts, may_stand_for, runs_together }
import ./roll_numbers { is_under_100 }
import ./roster { Entry }
import ./words { Word, short_form_at }

pub table Kind    | points: Int | meaning: Str {
  sender          | 100         | "The file came from the student's address."
  roll            | 100         | "The filename has the student's roll number."
  weak_roll       | 40          | "This is the student's roll number, but could be a count or a date."
  roll_ending     | 20          | "This is the end of the student's roll number."
  name_part       | 40          | "The filename has this part of the name."
  misspelled_part | 25          | "This part of the name is spelled a little differently."
  joined_word     | 55          | "This word is parts of the name, run together."
  joined_or_name  | 40          | "This word could be parts of the name run together, or a name on the roster."
  joined_or_typo  | 25          | "This word could be parts of the name run together, or a misspelled name."
  joined_part     | 0           | "That word has this part of the name."
  joined_initial  | 0           | "That word has this part's initial."
  initial         | 15          | "The filename has this part's initial."
  expanded        | 15          | "The roster's initial could stand for this word."
  bare_initial    | 5           | "The initial agrees, but no part of the name is spelled out."
  whole_name      | 10          | "Every part of the name is accounted for."
  missing_part    | 0           | "This part of the name isn't in the filename."
  extra_word      | -20         | "This word isn't in the student's name."
  extra_initial   | -10         | "This isn't one of the student's initials."
  clash           | -20         | "The filename has something else in place of a part of the name."
}

pub fn Kind.name_points(self) -> Int {
  if self is :sender | :roll | :weak_roll | :roll_ending { 0 } else { @points }
}

// Either text is empty if the finding is about the other alone.
pub data Finding { kind: Kind, in_filename: Str = "", in_roster: Str = "" }

// Empty if the filename has nothing in common with the student, and they didn't send it.
pub fn findings(clues: Clues, entry: Entry) -> List<Finding> {
  // Beside the student's roll number or address, a name that contradicts theirs is always a clash.
  claim if (clues.rolls.any(roll => roll.key == entry.key) or clues.is_from(entry.key))
      and contradicts(clues.words, entry.parts) {
    result.any(finding => finding.kind is :clash)
  }

  // No word is taken for an initial unless that's known to be a guess.
  claim every finding in result { finding.kind is not :expanded or has_guess(clues, entry) }

  findings_of(scored_pairs(clues, entry), clues, entry)
}

fn findings_of(pairs: [Pair], clues: Clues, entry: Entry) -> List<Finding> {
  claim if (clues.rolls.any(roll => roll.key == entry.key) or clues.is_from(entry.key))
      and contradicts(clues.words, entry.parts)
      and every pair in pairs { pair.is_sound(clues.words, entry.parts) } {
    result.any(finding => finding.kind is :clash)
  }

  claim every finding in result {
    finding.kind is not :expanded or pairs.any(pair => pair.kind is :expanded)
  }

  var found = List<Finding>()
  if clues.sender is some(sender) and sender.key == entry.key {
    found.push(Finding { kind: :sender, in_roster: Str(sender.address) })
  }

  for roll in clues.rolls {
    kind: Kind = if roll.is_weak { :weak_roll } else { :roll }
    if roll.key == entry.key {
      found.push(Finding { kind, in_filename: roll.key, in_roster: entry.student.roll })
    }
  }

  if clues.strays.first_where(stray => entry.key.ends_with(stray)) is some(ending) {
    found.push(Finding { kind: :roll_ending, in_filename: ending, in_roster: entry.student.roll })
  }

  if clues.words.is_empty() or (found.is_empty() and pairs.is_empty()) { return found }

  is_anchored = pairs.any(pair => pair.is_spelled_out())
  for at, pair in pairs {
    if pair.kind is :joined_part and pairs.get(at - 1)?.word != some(pair.word) {
      word = clues.words[pair.word].text
      found.push(Finding { kind: joined_kind(word, clues), in_filename: word })
    }

    found.push(Finding {
      kind: if is_anchored { pair.kind } else { :bare_initial },
      in_filename: clues.words[pair.word].text,
      in_roster: pair.part_text(entry.parts),
    })
  }

  for at, word in clues.words {
    invariant every done in 0..at {
      pairs.any(pair => pair.has_word(done))
        or found.any(finding => finding.kind is :extra_word | :extra_initial)
    }

    if pairs.any(pair => pair.has_word(at)) { continue }
    kind: Kind = if word.is_initial() { :extra_initial } else { :extra_word }
    found.push(Finding { kind, in_filename: word.text })
  }

  spec has_extra = found.any(finding => finding.kind is :extra_word | :extra_initial)
  for at, part in entry.parts {
    invariant if has_extra {
      found.any(finding => finding.kind is :extra_word | :extra_initial)
    }

    invariant every done in 0..at {
      has_part(pairs, done) or found.any(finding => finding.kind is :missing_part)
    }

    if not has_part(pairs, at) {
      found.push(Finding { kind: :missing_part, in_roster: part.text })
    }
  }

  if is_anchored and part_count(pairs) == entry.parts.size {
    found.push(Finding { kind: :whole_name })
  }

  if clashes(found, pairs, entry.parts) { found.push(Finding { kind: :clash }) }
  found
}

// A joined word scores the same however it's read. If its parts scored, "priyaiyer" would go to
// P. Riya Iyer ahead of Priya Iyer, and "priya" ahead of Priya.
fn joined_kind(word: Str, clues: Clues) -> Kind {
  match clues.lookalikes.get(word) {
    some(:exact) => :joined_or_name
    some(:misspelled) => :joined_or_typo
    none => :joined_word
  }
}

// Whether the words go against this student, whose findings these are, so that their roll number or
// address can't link the file. Only the first of these ways also costs points.
pub fn goes_against(found: [Finding], clues: Clues, entry: Entry) -> Bool {
  found.any(finding => finding.kind is :clash)
    or takes_a_name_apart(found)
    or clues.clash_as_written.is_with(entry.key)
}

// Whether a name on the roster was read as an initial and another name, as Varun can be for Arun
// Verma. That may be right, but it doesn't confirm a roll number.
fn takes_a_name_apart(found: [Finding]) -> Bool {
  found.any(
    name => name.kind is :joined_or_name
      and found.any(it => it.kind is :joined_initial and it.in_filename == name.in_filename)
  )
}

// People leave out a part of their name, or add a word to it. A filename that does both more likely
// names someone else, as "Rahul Verma" and "Priya R Sharma" do beside Rahul Sharma.
fn clashes(found: [Finding], pairs: [Pair], parts: [Word]) -> Bool {
  has_extra_word = found.any(finding => finding.kind is :extra_word)
  has_extra = has_extra_word or found.any(finding => finding.kind is :extra_initial)
  has_unconfirmed_word = has_extra_word or pairs.any(pair => pair.kind is :expanded)
  long_parts = parts.count(part => not part.is_initial())
  long_pairs = pairs.count(pair => pair.is_spelled_out() and not pair.is_short_form)
  (has_extra and found.any(finding => finding.kind is :missing_part))
    or (has_unconfirmed_word and long_pairs < long_parts)
}

// Two readings are only guesses: a number under 100 taken for the student's whole roll number, and
// a longer word taken for an initial of theirs.
pub fn has_guess(clues: Clues, entry: Entry) -> Bool {
  (is_under_100(entry.key) and clues.rolls.any(roll => roll.key == entry.key))
    or scored_pairs(clues, entry).any(pair => pair.kind is :expanded)
}

// Leaves out what was guessed for this student. Another word may then be guessed in its place.
pub fn drop_guesses(edit clues: Clues, entry: Entry) {
  claim clues.is_part_of(old clues)

  guesses = scored_pairs(clues, entry).filter(pair => pair.kind is :expanded)
  if is_under_100(entry.key) { clues.rolls.retain(roll => roll.key != entry.key) }
  for at in reverse 0..clues.words.size {
    if guesses.any(guess => guess.word == at) { clues.words.remove(at) }
  }
}

// How two spellings of a name compare. A part is replaced if each has one that the other lacks.
pub data Overlap { shares_a_part: Bool, replaces_a_part: Bool, reads_short_form: Bool }

pub fn overlap(words: [Word], parts: [Word]) -> Overlap {
  pairs = best_pairs(words, parts)
  Overlap {
    shares_a_part: pairs.any(pair => pair.is_spelled_out()),
    // A filename may write Riya Prasad as "priya", but on a roster that's someone else.
    replaces_a_part: (part_count(pairs) < parts.size and extra_word_count(pairs, words) > 0)
      or pairs.any(pair => pair.kind is :joined_initial),
    reads_short_form: pairs.any(pair => pair.is_short_form),
  }
}

// A part of the name, and the filename's word that accounts for it, by their positions. A part
// that's split, as in "Sai Krishna" for Saikrishna, takes the next word too. A roster's short
// form, such as Md, is stored as two initials, so its pair takes the next part too.
data Pair {
  kind: Kind,
  word: Size,
  part: Size,
  is_split: Bool = false,
  is_short_form: Bool = false,
}

fn Pair.is_spelled_out(self) -> Bool { @kind is :name_part | :misspelled_part | :joined_part }
fn Pair.has_word(self, at: Size) -> Bool { at == @word or (@is_split and at == @word + 1) }

// Its words may stand for its parts.
spec fn Pair.is_sound(self, words: [Word], parts: [Word]) -> Bool {
  may_stand_for(words, @word, parts, @part)
    and (not @is_split or may_stand_for(words, @word + 1, parts, @part))
    and (not @is_short_form or may_stand_for(words, @word, parts, @part + 1))
}

fn Pair.part_text(self, parts: [Word]) -> Str {
  if @is_short_form and short_form_at(parts[@part..]) is some(text) {
    text
  } else {
    parts[@part].text
  }
}

fn has_part(pairs: [Pair], at: Size) -> Bool {
  pairs.any(pair => at == pair.part or (pair.is_short_form and at == pair.part + 1))
}

fn part_count(pairs: [Pair]) -> Int { pairs.size + pairs.count(pair => pair.is_short_form) }

fn extra_word_count(pairs: [Pair], words: [Word]) -> Int {
  var count = 0
  for at in 0..words.size {
    if not pairs.any(pair => pair.has_word(at)) { count += 1 }
  }

  count
}

// Two words that join into a part are read apart if that scores more, as "Subramanian A" does for
// Arjun Subramaniana.
fn scored_pairs(clues: Clues, entry: Entry) -> List<Pair> {
  claim every pair in result { pair.is_sound(clues.words, entry.parts) }

  joined = best_pairs(clues.words, entry.parts)
  if not joined.any(pair => pair.is_split) { return joined }
  (unsplit, score) = best_unsplit(clues, entry)
  if score <= score_of(joined, clues, entry) { return joined }
  best_pairs(clues.words, entry.parts, unsplit)
}

// Each split doubles the mixes to try, so a name with more has them settled this many at a time.
const splits_at_once = 4

// The best way of reading one or more split parts as two words: their positions, and its score.
fn best_unsplit(clues: Clues, entry: Entry) -> (List<Size>, Int) {
  var splits = List<Size>()
  for at, part in entry.parts {
    for word_at in 0..clues.words.size {
      if begins_with_split(clues.words[word_at..], part) { splits.push_unique(at) }
    }
  }

  var best = copy splits
  var best_score = score_of(best_pairs(clues.words, entry.parts, best), clues, entry)
  for group in splits.chunks(splits_at_once) {
    var mixes: List<List<Size>> = [best]
    for part in group { mixes += mixes.map(mix => mix.filter(it => it != part)) }
    for mix in mixes[1..] {
      if mix.is_empty() { continue }
      score = score_of(best_pairs(clues.words, entry.parts, mix), clues, entry)
      if score > best_score { (best, best_score) = (mix, score) }
    }
  }

  (best, best_score)
}

fn score_of(pairs: [Pair], clues: Clues, entry: Entry) -> Int {
  findings_of(pairs, clues, entry).sum(finding => finding.kind.points)
}

// Md and Kr are short for Mohammed and Kumar, or else two initials, whichever leaves less of the
// two names unexplained. No two words are joined into a part whose position is in `unsplit`.
fn best_pairs(words: [Word], parts: [Word], unsplit: [Size] = []) -> List<Pair> {
  claim every pair in result { pair.is_sound(words, parts) }

  as_initials = pair_up(words, parts, unsplit, reads_short_forms: false)
  if not words.any(word => parts.any(part => word.differs_by_short_form(part))) {
    return as_initials
  }

  as_forms = pair_up(words, parts, unsplit, reads_short_forms: true)

  // Words stand for a roster's MD or KR only if the rest of the name is there too. Otherwise
  // "Rahul Kumar Singh" would have both initials of Amit Kr Singh.
  if as_forms.any(pair => pair.is_short_form) and as_initials.size < parts.size { return as_forms }
  is_better = unpaired(as_initials, words, parts) < unpaired(as_forms, words, parts)
  if is_better { as_initials } else { as_forms }
}

fn unpaired(pairs: [Pair], words: [Word], parts: [Word]) -> Int {
  extra_word_count(pairs, words) + parts.size - part_count(pairs)
}

// From the best way of pairing a word to the worst.
type Way = exact | split | misspelled | short_form | joined | by_initial

// Pairs words with parts in any order. No part is used twice.
fn pair_up(words: [Word], parts: [Word], unsplit: [Size], reads_short_forms: Bool) -> List<Pair> {
  claim every pair in result { pair.is_sound(words, parts) }

  var pairs = List<Pair>()
  for way in Way.all {
    if way is :short_form and not reads_short_forms { continue }
    for word_at, word in words {
      if pairs.any(pair => pair.has_word(word_at)) { continue }
      if way is :joined {
        pair_joined(edit pairs, word, word_at, parts)
        continue
      }

      for part_at, part in parts {
        kind = likeness(way, words[word_at..], parts[part_at..]) else continue
        (is_split, is_short_form) = (way is :split, way is :short_form and part.is_initial())
        if has_part(pairs, part_at)
            or (is_split and unsplit.has(part_at))
            or (is_split and pairs.any(pair => pair.has_word(word_at + 1))) {
          continue
        }

        pairs.push(Pair { kind, word: word_at, part: part_at, is_split, is_short_form })
        break
      }
    }
  }

  pairs
}

// How the first of `words` accounts for the first of `parts`, if it does so in this way.
fn likeness(way: Way, words: [Word], parts: [Word]) -> Kind? {
  word = words[0]
  part = parts[0]
  match way {
    :exact if word.text == part.text and not part.is_initial() => :name_part
    :split if begins_with_split(words, part) => :name_part
    :misspelled if word.is_misspelling_of(part) and not word.is_short_form() => :misspelled_part
    :short_form if word.differs_by_short_form(part) => {
      if part.is_initial() and short_form_at(parts) is none { none } else { :misspelled_part }
    }
    :by_initial if word.letters[0] == part.letters[0] => {
      if word.is_initial() { :initial } else if part.is_initial() { :expanded } else { none }
    }
    else => none
  }
}

fn begins_with_split(words: [Word], part: Word) -> Bool {
  words is [first, second, ..]
    and first.text.size + second.text.size == part.text.size
    and part.text.starts_with(first.text)
    and part.text.ends_with(second.text)
}

// Pairs a word that's all made of parts and their initials, such as "rahulsharma" or "rksharma".
fn pair_joined(edit pairs: List<Pair>, word: Word, word_at: Size, parts: [Word]) {
  claim (old pairs).is_prefix_of(pairs)
  claim every at in (old pairs).size..pairs.size { pairs[at].is_joined_in(word, word_at, parts) }

  if word.is_initial() { return }
  earlier = pairs.size

  // Whole parts go first, so that the first s of "ssharma" doesn't use up Sharma.
  var rest: [Char] = word.letters, initials = List<Char>()
  while not rest.is_empty() and parts.any(part => part.letters[0] == rest[0]) {
    invariant every needed: Int? {
      if runs_together(rest, parts, needed) { runs_together(word.letters, parts, needed) }
    }

    invariant every at in earlier..pairs.size {
      if runs_together(rest, parts, none) { pairs[at].is_joined_in(word, word_at, parts) }
    }

    invariant every at, part in parts {
      if runs_together(rest, parts, none) and initials.has(part.letters[0]) {
        runs_together(word.letters, parts, at)
      }
    }

    if longest_part(rest, parts, pairs) is some(at) {
      pairs.push(Pair { kind: :joined_part, word: word_at, part: at })
      rest = rest[parts[at].letters.size..]
    } else {
      initials.push(rest[0])
      rest = rest[1..]
    }
  }

  if not rest.is_empty() { return pairs.truncate(earlier) }
  kind: Kind = if pairs.size > earlier { :joined_initial } else { :initial }
  for initial in initials {
    at = part_with_initial(initial, parts, pairs) else return pairs.truncate(earlier)
    pairs.push(Pair { kind, word: word_at, part: at })
  }
}

spec fn Pair.is_joined_in(self, word: Word, word_at: Size, parts: [Word]) -> Bool {
  @word == word_at
    and @part < parts.size
    and not @is_split
    and not @is_short_form
    and runs_together(word.letters, parts, @part)
}

// The position of the longest part that `letters` begins with, of those that aren't yet paired.
fn longest_part(letters: [Char], parts: [Word], pairs: [Pair]) -> Size? {
  claim if result is some(at) { at < parts.size and parts[at].letters.is_prefix_of(letters) }

  var best: Size? = none, best_size: Size = 1
  for at, part in parts {
    size = part.letters.size
    if size > best_size and letters.first_items(size) == part.letters and not has_part(pairs, at) {
      (best, best_size) = (at, size)
    }
  }

  best
}

fn part_with_initial(initial: Char, parts: [Word], pairs: [Pair]) -> Size? {
  for at, part in parts {
    if part.letters[0] == initial and not has_part(pairs, at) { return at }
  }

  none
}
