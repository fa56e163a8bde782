// Saves a college's new roster or list of words, and matches all of its files again.
import error
import tasks
import server/http { Request, Response, SignedIn }
import server/private_rows { Private }
import ./access { Officer }
import ./matching { Assessor }
import ./roster { Roster }
import ./state { database, State }
import ./turns { Subject, Turn }
import ./uploads { Upload }

// Matching 10,000 files to 5,000 long names takes over a minute.
pub fn route_limits() -> http.Options {
  http.Options { max_body: 5 << 20, cpu: 60s, time_limit: 10m }
}

// Files are matched against a college's students and its list of words. This is a new one of
// either.
pub trait Replacement {
  subject(self) -> Subject

  // This, together with the other of the two as it's stored.
  roster(self, state: State, officer: Officer) -> Roster

  // Whether that other one has been replaced since `roster` was made.
  is_out_of_date(self, state: State, officer: Officer, roster: Roster) -> Bool

  // Stores its own part of `roster`.
  store(self, edit state: State, officer: Officer, roster: Roster) -> Stored
}

// `taken_over` has the roll numbers that changed hands.
pub data Stored { reply: Response, taken_over: Set<Text> }

// Starts over each time that it's out of date, for as long as the route's time lasts.
pub fn save(
  caller: SignedIn<Text>,
  request: Request,
  college: Str,
  new: any Replacement,
  turn: Turn,
) -> Response {
  loop {
    {
      return try_to_save(caller, request, college, new, turn)
    } catch error.Error { code: "out_of_date", .. } {}
  }
}

fn try_to_save(
  caller: SignedIn<Text>,
  request: Request,
  college: Str,
  new: any Replacement,
  turn: Turn,
) -> Response {
  assessor = database.read(request, state => {
    officer = access.officer(state, caller.id, college)
    prepare(state, officer, new.roster(state, officer))
  })

  // Every college's writers wait for the change, so it gets only a request's usual time.
  tasks.limit_waits(30s, () => database.write(request, caller, (state, tx) => {
    officer = access.officer(state, tx.user_id, college)
    turns.record(edit state.saved_turns, officer.college(), new.subject(), turn)
    if new.is_out_of_date(state, officer, assessor.roster) {
      tx.rollback()  // so that the request may write again
      fail error.conflict(code: "out_of_date")
    }

    stored = new.store(edit state, officer, assessor.roster)
    rematch_files(edit state, officer, assessor, stored.taken_over)
    stored.reply
  }))
}

// Matching every file takes too long for a change, which other writers wait for, so it's done in a
// read beforehand. A file that comes or gains a sender meanwhile is matched in the change.
fn prepare(state: State, officer: Officer, take roster: Roster) -> Assessor {
  var assessor = Assessor(Frozen.of(roster))
  for row in state.files.all().under(officer.college()) {
    filing = officer.open(row.value()).filing
    assessor.prepare(filing.filename, filing.sender)
  }

  assessor
}

fn rematch_files(edit state: State, officer: Officer, assessor: Assessor, taken_over: Set<Text>) {
  claim every key: (Text, Text) {
    if key.0 == officer.college() and (old state).files.row(key) is not none {
      is_rematched((old state).file(key), state.file(key), assessor.roster, taken_over)
    } else {
      identical(state.files.row(key), (old state).files.row(key))
    }
  }

  rows = state.files.all().under(officer.college()).to_list()
  for at, (key, stored) in rows {
    invariant every (done, _) in rows[..at] {
      is_rematched((old state).file(done), state.file(done), assessor.roster, taken_over)
    }

    invariant every other: (Text, Text) {
      rows[..at].any(done => done.0 == other)
        or identical(state.files.row(other), (old state).files.row(other))
    }

    var upload = copy officer.open(stored)
    upload.filing.rematch(assessor, taken_over)
    if upload != officer.open(stored) { state.files.put(key, Private(officer.college(), upload)) }
  }
}

// What `Filing.rematch` claims, of a stored file.
spec fn is_rematched(
  before: Upload?,
  after: Upload?,
  roster: Roster,
  taken_over: Set<Text>,
) -> Bool {
  old_upload = before else return false
  upload = after else return false
  if not upload.is_same_file(old_upload) { return false }
  (was, now) = (old_upload.filing, upload.filing)
  if now.decision != was.decision or now.sender != was.sender { return false }
  if not now.assessment.is_of(now.filename, roster, now.sender) { return false }
  some(:link(key, chosen)) = now.decision?.ruling else return true
  holder = roster.find(key)?.student
  needs_chosen_name =
    not now.has_left_chosen_roll and (was.has_left_chosen_roll or taken_over.has(key))
  now.suits(key, chosen, roster)
    and (not needs_chosen_name or (holder is some(student) and chosen.is_namesake_of(student)))
}
