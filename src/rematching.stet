// Matches all of a college's files again.
import error
import server/http { Response }
import server/private_rows { Private }
import server/saved_state { Tx }
import ./access { Officer }
import ./matching { Assessor }
import ./roster { Roster }
import ./state { State }
import ./uploads { Upload }

// Matching 10,000 files to 5,000 long names takes over a minute.
pub fn route_limits() -> http.Options {
  http.Options { max_body: 5 << 20, cpu: 60s, time_limit: 10m }
}

// Matching every file takes too long for a change, which other writers wait for, so it's done in a
// read beforehand. A file that comes or gains a sender meanwhile is matched in the change.
pub fn prepare(state: State, officer: Officer, take roster: Roster) -> Assessor {
  var assessor = Assessor(Frozen.of(roster))
  for row in state.files.all().under(officer.college()) {
    filing = officer.open(row.value()).filing
    assessor.prepare(filing.filename, filing.sender)
  }

  assessor
}

// A new roster is prepared with the stored list of words, and a new list with the stored students.
// If those have been replaced meanwhile, the change fails with this.
pub fn out_of_date(edit tx: Tx) -> error.Error {
  tx.rollback()  // so that the request may write again
  error.conflict(code: "out_of_date")
}

// Starts over each time that `attempt` is out of date, for as long as the route's time lasts.
pub fn retry(attempt: fn() -> Response fails error.Error) -> Response {
  loop {
    return attempt() catch error.Error { code: "out_of_date", .. } { continue }
  }
}

pub fn rematch_files(
  edit state: State,
  officer: Officer,
  assessor: Assessor,
  taken_over: Set<Text>,
) {
  claim every key: (Text, Text) {
    if key.0 == officer.college() and (old state).files.row(key) is not none {
      is_rematched((old state).file(key), state.file(key), assessor.roster, taken_over)
    } else {
      identical(state.files.row(key), (old state).files.row(key))
    }
  }

  rows = state.files.all().under(officer.college()).to_list()
  for at, (key, stored) in rows {
    invariant every (done, _) in rows[..at] {
      is_rematched((old state).file(done), state.file(done), assessor.roster, taken_over)
    }

    invariant every other: (Text, Text) {
      rows[..at].any(done => done.0 == other)
        or identical(state.files.row(other), (old state).files.row(other))
    }

    var upload = copy officer.open(stored)
    upload.filing.rematch(assessor, taken_over)
    if upload != officer.open(stored) { state.files.put(key, Private(officer.college(), upload)) }
  }
}

// What `Filing.rematch` claims, of a stored file.
spec fn is_rematched(
  before: Upload?,
  after: Upload?,
  roster: Roster,
  taken_over: Set<Text>,
) -> Bool {
  old_upload = before else return false
  upload = after else return false
  if not upload.is_same_file(old_upload) { return false }
  (was, now) = (old_upload.filing, upload.filing)
  if now.decision != was.decision or now.sender != was.sender { return false }
  if not now.assessment.is_of(now.filename, roster, now.sender) { return false }
  some(:link(key, chosen)) = now.decision?.ruling else return true
  holder = roster.find(key)?.student
  needs_chosen_name =
    not now.has_left_chosen_roll and (was.has_left_chosen_roll or taken_over.has(key))
  now.suits(key, chosen, roster)
    and (not needs_chosen_name or (holder is some(student) and chosen.is_namesake_of(student)))
}
