// The routes by which an officer keeps the words that are set aside in their college's filenames.
import error
import json { Json }
import tasks
import server/http { Request, Response, SignedIn }
import server/private_rows { Private }
import server/verbs { Verbs }
import ./access { Officer }
import ./rematching
import ./roster { Roster }
import ./state { database, State }
import ./turns { Turn, Turns }
import ./word_list { WordList }

pub fn add_routes(edit router: http.Router<Text>) {
  router.with(rematching.route_limits(), group => {
    group.write("PUT /colleges/:college/ignored-words", put_words)
  })

  router.read("GET /colleges/:college/ignored-words", show)
}

data SentWords is Json { words: List<Text> }

fn read_words(body: http.Later<SentWords>) -> WordList {
  sent = body.read() catch error.Error { status: 400, .. } { fail bad_words() }
  WordList.read(sent.words) else fail bad_words()
}

fn bad_words() -> error.Error {
  error.bad_request(
    "words must be a list of at most 200 words, each of 2 to 40 letters from A to Z",
    code: "bad_words",
  )
}

fn put_words(
  caller: SignedIn<Text>,
  request: Request,
  college: Str,
  body: http.Later<SentWords>,
) -> Response {
  turn = Turns.next()
  _ = access.officer(database.state(), caller.id, college)  // A stranger's words aren't read.
  listed = read_words(body)
  rematching.retry(() => save_words(caller, request, college, listed, turn))
}

fn save_words(
  caller: SignedIn<Text>,
  request: Request,
  college: Str,
  listed: WordList,
  turn: Turn,
) -> Response {
  assessor = database.read(request, state => {
    officer = access.officer(state, caller.id, college)
    rematching.prepare(state, officer, Roster(officer.students(state), listed))
  })

  // Every college's writers wait for the change, so it gets only a request's usual time.
  tasks.limit_waits(30s, () => database.write(request, caller, (state, tx) => {
    officer = access.officer(state, tx.user_id, college)
    turns.record(edit state.saved_turns, officer.college(), :ignored_words, turn)
    roster = assessor.roster
    if not officer.has_students_of(state, roster) { fail rematching.out_of_date(edit tx) }

    replace_list(edit state, officer, roster.ignored_words)
    rematching.rematch_files(edit state, officer, assessor, taken_over: Set())
    http.json_of(200, roster.ignored_words)
  }))
}

fn replace_list(edit state: State, officer: Officer, listed: WordList) {
  claim state.has_list(officer.college(), listed)
  claim every other: Text, its_list: WordList {
    if other != officer.college() and (old state).has_list(other, its_list) {
      state.has_list(other, its_list)
    }
  }

  state.ignored_words.put(officer.college(), Private(officer.college(), listed))
}

fn show(caller: SignedIn<Text>, request: Request, college: Str) -> WordList {
  database.read(request, state => access.officer(state, caller.id, college).ignored_words(state))
}
