// Where a file stands: what the matcher made of its name, and what an officer decided.
import server/store
import ./addresses { Address }
import ./matching { Assessment, Assessor, Doubt }
import ./names
import ./roster { Entry, Roster, Student }

// `student` is as the roster had them, with their addresses, when the officer chose them.
pub type Ruling = link(key: Text, student: Student) | reject

// `officer` is a name, since the decision outlasts their account.
pub data Decision { ruling: Ruling, officer: Text, at: Moment }

pub type Filing {
  pub readonly filename: Text,
  pub readonly assessment: Assessment,  // against the college's current roster
  pub readonly decision: Decision? = none,
  // That roster doesn't have the chosen student under the chosen roll number. The file then waits,
  // unless it has followed them to `moved_to`.
  pub readonly has_left_chosen_roll: Bool = false,
  pub readonly moved_to: Text? = none,  // the key that their addresses then found them under
  pub readonly sender: Address? = none,
}
  claim if @moved_to is some(key) {
    @has_left_chosen_roll and @decision?.ruling is some(:link(chosen, _)) and chosen != key
  }

// Stored rows keep the name that this field first had.
pub Filing is store.Row { has_left_chosen_roll as "is_student_gone" }
pub Filing is Equal

pub fn Filing.new(filename: Str, roster: Roster, sender: Address? = none) -> Filing {
  claim result.filename == filename and result.assessment.is_of(filename, roster, sender)
  claim result.decision is none and result.sender == sender

  Filing { filename, sender, assessment: matching.assess(filename, roster, sender) }
}

// The file has been sent again. Its first sender stays.
pub fn Filing.add_sender(edit self, sender: Address, roster: Roster) {
  claim @filename == old @filename and @sender == some((old @sender) else sender)
  claim if old @sender is none {
    @assessment.is_of(@filename, roster, @sender)
  } else {
    self == old self
  }

  // A sender never overrides an officer.
  claim @decision == old @decision and @has_left_chosen_roll == old @has_left_chosen_roll
  claim if @decision is not none { @student() == (old self).student() }

  if @sender is not none { return }
  @sender = sender
  @assessment = matching.assess(@filename, roster, sender)
}

// The key of the student that the file is linked to.
pub fn Filing.student(self) -> Text? {
  // A file goes only to the student that an officer chose, or if none has decided, to a clear
  // match.
  claim if result is some(key) {
    match @decision {
      some(decision) =>
        decision.ruling is :link(chosen, _) and (chosen == key or @moved_to == some(key))
      none => @assessment.verdict is :clear(matched) and matched == key
    }
  }

  // A clear match isn't left for an officer.
  claim if @decision is none and @assessment.verdict is :clear(key) { result == some(key) }

  match @decision?.ruling {
    some(:link(key, _)) => if @has_left_chosen_roll { @moved_to } else { key }
    some(:reject) => none
    none => if @assessment.verdict is :clear(key) { key } else { none }
  }
}

// Whether a file that an officer gave to `chosen`, under `key`, stands as it should on `roster`. If
// an address of theirs is under another key, it's linked just to a student who they're traced to.
// Otherwise it's linked if the key has the very name, and only if it has that name or a correction.
pub spec fn Filing.suits(self, key: Text, chosen: Student, roster: Roster) -> Bool {
  linked = @student()
  if roster.has_elsewhere(chosen, key) {
    return match linked {
      some(new_key) => roster.find(new_key) is some(entry) and roster.traces_to(chosen, entry)
      none => every entry in roster.entries { not roster.traces_to(chosen, entry) }
    }
  }

  student = roster.find(key)?.student else return linked is none
  if linked is none { return student.name != chosen.name }
  linked == some(key) and (chosen.is_namesake_of(student) or student.corrects(chosen))
}

pub type Status = linked | review | rejected

pub fn Filing.status(self) -> Status {
  if @student() is not none {
    :linked
  } else if @decision?.ruling is some(:reject) {
    :rejected
  } else {
    :review
  }
}

// Why the file is in review, if it is.
pub fn Filing.doubt(self) -> Doubt? {
  if @has_left_chosen_roll and @moved_to is none { return :student_gone }
  if @decision is none and @assessment.verdict is :doubtful(doubt) { doubt } else { none }
}

pub fn Filing.link(edit self, entry: Entry, officer: Str, at: Moment) {
  claim @student() == some(entry.key)
  claim @decision?.ruling is some(:link(key, student))
    and key == entry.key
    and student == entry.student
  claim every roster: Roster {
    if roster.entries.has(entry) { @suits(entry.key, entry.student, roster) }
  }

  @decision = Decision { ruling: :link(entry.key, entry.student), officer, at }
  (@has_left_chosen_roll, @moved_to) = (false, none)
}

pub fn Filing.reject(edit self, officer: Str, at: Moment) {
  claim @student() is none and @status() is :rejected

  @decision = Decision { ruling: :reject, officer, at }
  (@has_left_chosen_roll, @moved_to) = (false, none)
}

pub fn Filing.withdraw_decision(edit self) {
  @decision = none
  (@has_left_chosen_roll, @moved_to) = (false, none)
}

// `taken_over` has the keys that changed hands between the last roster and the assessor's.
pub fn Filing.rematch(edit self, assessor: Assessor, taken_over: Set<Text>) {
  // The verdict is of this file's name and sender, and the new roster.
  claim @filename == old @filename and @sender == old @sender
  claim @assessment.is_of(@filename, assessor.roster, @sender)

  // No roster changes a decision.
  claim @decision == old @decision

  // A file stays with the student that an officer chose for as long as the roster has them.
  claim if @decision?.ruling is some(:link(key, student)) { @suits(key, student, assessor.roster) }

  // If it was waiting or had moved, or its roll number has been taken over, only the chosen name
  // can have it.
  claim if @decision?.ruling is some(:link(key, student)) and @student() is some(linked) {
    if old @has_left_chosen_roll or taken_over.has(key) {
      assessor.roster.find(linked) is some(entry) and student.is_namesake_of(entry.student)
    }
  }

  // Unless an address says otherwise, the chosen name has it, however it's written, and so does a
  // correction.
  claim if @decision?.ruling is some(:link(key, student))
      and not assessor.roster.has_elsewhere(student, key)
      and assessor.roster.find(key)?.student is some(holder) {
    may_be_corrected = not (old @has_left_chosen_roll or taken_over.has(key))
    if student.is_namesake_of(holder) or (may_be_corrected and holder.corrects(student)) {
      @student() == some(key)
    }
  }

  @assessment = assessor.assess(@filename, @sender)
  some(:link(key, chosen)) = @decision?.ruling else return
  roster = assessor.roster
  owners = chosen.emails.filter_map(address => roster.owner_of(address))
  if owners.first_where(owner => owner.key != key) is some(moved) {
    is_found =
      owners.all(owner => owner.key == moved.key) and names.is_same(chosen.name, moved.student.name)
    (@has_left_chosen_roll, @moved_to) = (true, if is_found { moved.key } else { none })
  } else {
    may_be_corrected = not @has_left_chosen_roll and not taken_over.has(key)
    is_in_place =
      roster.find(key) is some(entry) and is_same_person(chosen, entry.student, may_be_corrected)
    (@has_left_chosen_roll, @moved_to) = (not is_in_place, none)
  }
}

// A roster may correct a name, but it may also renumber its students, and then a file that followed
// its roll number would go to a stranger. A correction is always of the name that was chosen, so
// that small ones can't add up to someone else's.
fn is_same_person(chosen: Student, holder: Student, may_be_corrected: Bool) -> Bool {
  names.is_same(chosen.name, holder.name)
    or (may_be_corrected and names.is_correction(chosen.name, holder.name))
}
