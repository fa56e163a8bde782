// Decides whether a filename and its sender point to one student clearly enough to be linked with
// no officer's help.
import ./addresses { Address }
import ./clues { Clues, SenderClue }
import ./contradiction { contradicts }
import ./evidence { Finding }
import ./filenames { pieces_of }
import ./marks { Marks }
import ./papers
import ./roll_numbers { has_roll_at, is_written_over }
import ./roster { Entry, Roster }
import ./whole_names { spells_another_name }

// A student needs this score, and this lead over every other student.
pub const required_score = 50
pub const required_margin = 15

pub table Doubt         | meaning: Str {
  no_match              | "Nothing in the filename points to a student on the roster."
  weak_match            | "The filename says too little to be sure of the student."
  too_close             | "No student leads by the required margin."
  roll_contradicts_name | "The roll number is one student's, but the name doesn't agree with it."
  several_rolls         | "The filename has more than one student's roll number."
  unknown_roll          | "The filename seems to have a roll number that isn't on the roster."
  student_gone          | "The student that an officer chose is no longer on the roster under that roll number."
  not_a_resume          | "The filename says that this is something other than a resume."
  sender_disagrees      | "The file came from a student's address, but its name doesn't agree with that student."
}

// `clear` holds the student's key.
pub type Verdict = clear(Text) | doubtful(Doubt)
pub data Assessment { verdict: Verdict, marks: Marks }

pub fn assess(filename: Str, roster: Roster, sender: Address? = none) -> Assessment {
  // So `judge`'s or `judge_sent`'s claims hold of this file and this roster.
  claim result.verdict
    == if sender is some(address) and roster.owner_of(address) is some(owner) {
      judge_sent(clues.read(filename, roster), roster, SenderClue { address, key: owner.key })
    } else {
      judge(clues.read(filename, roster), roster)
    }

  claim if result.verdict is :clear(key) { roster.find(key) is not none }

  // A file from a student's address goes to them or to nobody.
  claim if result.verdict is :clear(key) and sender is some(address) {
    every entry in roster.entries {
      if entry.student.emails.has(address) { entry.key == key }
    }
  }

  // Nobody is named for a file that isn't a resume.
  claim if result.verdict is :clear(_) {
    called = clues.read(filename, roster).papers
    not papers.is_marked_as_side_file(filename.bytes)
      and (called.has(:resume) or not called.has(:other))
  }

  // Wherever the filename has a student's roll number, it's the named student's that's written
  // there, and the words don't contradict their name.
  claim if result.verdict is :clear(key) and roster.find(key) is some(named) {
    every at in 0..pieces_of(filename).size {
      if has_roll_at(pieces_of(filename), at, roster) {
        is_written_over(key, pieces_of(filename), at)
          and not contradicts(clues.read(filename, roster).words, named.parts)
      }
    }
  }

  found = clues.read(filename, roster)
  verdict = if SenderClue.find(sender, roster) is some(owner) {
    judge_sent(found, roster, owner)
  } else {
    judge(found, roster)
  }

  Assessment { verdict, marks: found.marks }
}

// Whether this is what the matcher makes of the filename and the sender.
pub spec fn Assessment.is_of(self, filename: Str, roster: Roster, sender: Address?) -> Bool {
  assess(filename, roster, sender) returns _ and assess(filename, roster, sender) == self
}

// Assesses files against one roster, and can do so ahead of time.
pub type Assessor {
  pub readonly roster: Frozen<Roster>,
  prepared: Map<(Text, Address?), Assessment> = Map(),  // by filename and sender
}
  claim every file, assessment in @prepared { assessment.is_of(file.0, @roster, file.1) }

pub fn Assessor.new(take roster: Frozen<Roster>) -> Assessor { Assessor { roster } }

pub fn Assessor.prepare(edit self, filename: Str, sender: Address?) {
  file: (Text, Address?) = (filename, sender)
  if not @prepared.has(file) { @prepared[file] = assess(filename, @roster, sender) }
}

pub fn Assessor.assess(self, filename: Str, sender: Address?) -> Assessment {
  claim result.is_of(filename, @roster, sender)

  @prepared.get((filename, sender)) else assess(filename, @roster, sender)
}

// `found` is of the filename alone, and the file came from an address of `owner`'s.
fn judge_sent(found: Clues, roster: Roster, owner: SenderClue) -> Verdict {
  proved require roster.find(owner.key) is not none

  // The file goes to its sender or to nobody, and one that the filename gives them stays theirs.
  claim if result is :clear(key) { key == owner.key }
  claim if judge(found, roster) is :clear(key) and key == owner.key {
    result == judge(found, roster)
  }

  // `judge` has linked it, with the sender's points or without, so its claims hold of it.
  claim if result is :clear(_) and result != judge(found, roster) {
    result == judge(found.with_sender(owner), roster)
  }

  // A sender doesn't make up for roll numbers that disagree with each other or with the name.
  claim if judge(found, roster) is :doubtful(:several_rolls | :roll_contradicts_name) {
    result == judge(found, roster)
  }

  // Unless the filename alone links it, it isn't linked if its words can't be read as their name.
  claim if judge(found, roster) is :doubtful(_)
      and roster.find(owner.key) is some(entry)
      and contradicts(found.words, entry.parts) {
    result is :doubtful(_)
  }

  alone = judge(found, roster)
  if alone is :doubtful(:several_rolls | :roll_contradicts_name) { return alone }
  if alone is :clear(key) and key == owner.key { return alone }
  if found.rolls.any(roll => roll.key != owner.key) { return :doubtful(:sender_disagrees) }
  judge(found.with_sender(owner), roster)
}

fn judge(found: Clues, roster: Roster) -> Verdict {
  // The student that's named is this roster's, and is the very one who leads all of its others.
  claim if result is :clear(key) {
    any at in 0..roster.entries.size {
      roster.entries[at].key == key and leads(score_everyone(found, roster), at)
    }
  }

  // They'd lead too on a part of the filename in which nothing is guessed for them.
  claim if result is :clear(key) {
    any at in 0..roster.entries.size {
      roster.entries[at].key == key and leads_without_guessing(found, roster, at)
    }
  }

  claim if found.is_not_a_resume() { result is :doubtful(_) }

  // With no roll number or sender, a student's whole name never goes to someone called otherwise.
  claim if result is :clear(key) and found.rolls.is_empty() and found.sender is none {
    every name in found.whole_names { roster.find(key) is some(entry) and entry.letters() == name }
  }

  // If the filename has a roll number of the roster's, the file goes to that student or to nobody.
  claim if result is :clear(key) {
    every entry in roster.entries {
      if found.rolls.any(roll => roll.key == entry.key) { entry.key == key }
    }
  }

  // If a student sent the file, it goes to them or to nobody, and not if the name contradicts them.
  claim if result is :clear(key) {
    fits = score_everyone(found, roster)
    every at, entry in roster.entries {
      if found.is_from(entry.key) {
        entry.key == key
          and not is_contradicted(fits, at)
          and not contradicts(found.words, entry.parts)
      }
    }
  }

  // Nor does it go to a roll number's student if the name contradicts the roll number.
  claim every at in 0..roster.entries.size {
    fits = score_everyone(found, roster)
    if fits[at].has_roll and is_contradicted(fits, at) { result is :doubtful(_) }
  }

  // Whatever anyone scores, that's so if the words can't be read as their name.
  claim every entry in roster.entries {
    if found.rolls.any(roll => roll.key == entry.key) and contradicts(found.words, entry.parts) {
      result is :doubtful(:roll_contradicts_name | :several_rolls)
    }
  }

  match choose(score_everyone(found, roster)) {
    :student(_) if found.is_not_a_resume() => :doubtful(:not_a_resume)
    :student(at) if spells_another_name(found, roster.entries[at]) => :doubtful(:weak_match)
    :student(at) if needs_a_guess(found, roster, at) => :doubtful(:weak_match)
    :student(at) => :clear(roster.entries[at].key)
    :nobody(doubt) => :doubtful(doubt)
  }
}

// Whether the leader, who's at this position, loses the margin once their guesses are left out.
fn needs_a_guess(found: Clues, roster: Roster, at: Size) -> Bool {
  claim if score_everyone(found, roster) returns fits {
    result or not has_margin(fits, at) or leads_without_guessing(found, roster, at)
  }

  entry = roster.entries[at]
  if not evidence.has_guess(found, entry) { return false }
  var rest = copy found
  evidence.drop_guesses(edit rest, entry)
  if has_close_rival(score_everyone(rest, roster), at) { return true }

  // In "Sai Priya Software Systems", Systems would now stand for the S of Sai Priya S.
  if not evidence.has_guess(rest, entry) { return false }
  while evidence.has_guess(rest, entry) { evidence.drop_guesses(edit rest, entry) }
  has_close_rival(score_everyone(rest, roster), at)
}

spec fn leads_without_guessing(found: Clues, roster: Roster, at: Int) -> Bool {
  any sure: Clues {
    sure.is_part_of(found)
      and evidence.has_guess(sure, roster.entries[at]) returns _
      and not evidence.has_guess(sure, roster.entries[at])
      and score_everyone(sure, roster) returns _
      and has_margin(score_everyone(sure, roster), at)
  }
}

// How well a filename fits one student.
pub data Fit {
  score: Int,
  name_score: Int,  // the score without its points for roll numbers or the sender
  is_sender: Bool,
  has_roll: Bool,  // Their roll number is in the filename.
  // So is something like a roll number that's nobody's, nor the end of theirs.
  has_unknown_roll: Bool,
  has_extra_word: Bool,
  name_clashes: Bool,
}

// An item for each student, in the roster's order.
pub fn score_everyone(found: Clues, roster: Roster) -> List<Fit> {
  claim result.size == roster.entries.size and every at, entry in roster.entries {
    result[at].has_roll == found.rolls.any(roll => roll.key == entry.key)
      and result[at].is_sender == found.is_from(entry.key)
  }

  claim every at, entry in roster.entries {
    if (result[at].has_roll or result[at].is_sender) and contradicts(found.words, entry.parts) {
      result[at].name_clashes
    }
  }

  var fits = List<Fit>()
  for entry in roster.entries { fits.push(fit_of(found, entry)) }
  fits
}

fn fit_of(found: Clues, entry: Entry) -> Fit {
  findings = evidence.findings(found, entry)
  Fit {
    score: findings.sum(finding => finding.kind.points),
    name_score: findings.sum(finding => finding.kind.name_points()),
    is_sender: found.is_from(entry.key),
    has_roll: found.rolls.any(roll => roll.key == entry.key),
    has_unknown_roll: found.strays.any(stray => not entry.key.ends_with(stray)),
    has_extra_word: findings.any(finding => finding.kind is :extra_word),
    name_clashes: evidence.goes_against(findings, found, entry),
  }
}

// `student` holds a position on the roster.
type Choice = student(Size) | nobody(Doubt)

// `fits` has an item for every student on the roster.
fn choose(fits: [Fit]) -> Choice {
  // A student is chosen only with 50 points, and a lead of 15 over everyone else.
  claim if result is :student(at) { at < fits.size and leads(fits, at) }

  // Nobody is chosen if the name goes against a roll number, however high a score is.
  claim every at in 0..fits.size {
    if fits[at].has_roll and is_contradicted(fits, at) {
      result is :nobody(:roll_contradicts_name | :several_rolls)
    }
  }

  // A file with one student's roll number never goes to another student.
  claim if result is :student(at) {
    not fits[at].has_unknown_roll and every other in 0..fits.size {
      if fits[other].has_roll { other == at }
    }
  }

  // Nor does a student's file go to another, or to them if the name goes against them. Just one
  // student can have sent it.
  claim if result is :student(at) and fits.find_where(fit => fit.is_sender) is some(sender_at) {
    sender_at == at and not is_contradicted(fits, at)
  }

  // A student who passes all of those is chosen.
  claim every at in 0..fits.size {
    if leads(fits, at) and is_beyond_doubt(fits, at) { result is :student(chosen) and chosen == at }
  }

  leader_at = fits.find_max_by(fit => fit.score) else return :nobody(:no_match)
  if fits.find_where(fit => fit.has_roll) is some(holder_at) {
    if fits.find_last_where(fit => fit.has_roll) != some(holder_at) {
      return :nobody(:several_rolls)
    }

    if is_disputed(fits, holder_at, leader_at) { return :nobody(:roll_contradicts_name) }
  }

  if fits.find_where(fit => fit.is_sender) is some(sender_at)
      and is_disputed(fits, sender_at, leader_at) {
    return :nobody(:sender_disagrees)
  }

  leader = fits[leader_at]
  if leader.has_unknown_roll { return :nobody(:unknown_roll) }
  if leader.score <= 0 { return :nobody(:no_match) }
  if leader.score < required_score { return :nobody(:weak_match) }
  if has_close_rival(fits, leader_at) { return :nobody(:too_close) }
  :student(leader_at)
}

fn has_close_rival(fits: [Fit], leader_at: Size) -> Bool {
  claim result == not has_margin(fits, leader_at)

  leader = fits[leader_at]
  for at, rival in fits {
    if at != leader_at and rival.score > leader.score - required_margin { return true }
  }

  false
}

// Whether the words go against the student that a roll number or an address points to.
fn is_disputed(fits: [Fit], holder_at: Size, leader_at: Size) -> Bool {
  claim result == (holder_at != leader_at or is_contradicted(fits, holder_at))

  holder = fits[holder_at]
  if holder_at != leader_at or holder.name_clashes { return true }
  for at, rival in fits {
    if at != holder_at and outdoes(rival, holder) { return true }
  }

  false
}

// Whether the name in the filename is the rival's more than it's the holder's.
fn outdoes(rival: Fit, holder: Fit) -> Bool {
  rival.name_score >= holder.name_score + required_margin
    or (holder.has_extra_word and rival.name_score >= required_score)
}

spec fn leads(fits: [Fit], at: Int) -> Bool { fits[at].score >= 50 and has_margin(fits, at) }

spec fn has_margin(fits: [Fit], at: Int) -> Bool {
  every other in 0..fits.size { other == at or fits[at].score - fits[other].score >= 15 }
}

// The name clashes with this student's, or fits a classmate's better by the margin, or has a word
// that isn't this student's and is enough to name a classmate.
spec fn is_contradicted(fits: [Fit], at: Int) -> Bool {
  fits[at].name_clashes or any other in 0..fits.size {
    other != at
      and (fits[other].name_score - fits[at].name_score >= 15
        or (fits[at].has_extra_word and fits[other].name_score >= 50))
  }
}

spec fn is_beyond_doubt(fits: [Fit], at: Int) -> Bool {
  not fits[at].has_unknown_roll and every other in 0..fits.size {
    if fits[other].has_roll or fits[other].is_sender {
      other == at and not is_contradicted(fits, at)
    }
  }
}
