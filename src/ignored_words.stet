// The routes by which an officer keeps the words that are set aside in their college's filenames.
import error
import json { Json }
import server/http { Request, Response, SignedIn }
import server/private_rows { Private }
import server/verbs { Verbs }
import ./access { Officer }
import ./rematching { Replacement, Stored }
import ./roster { Roster }
import ./state { database, State }
import ./turns { Subject, Turns }
import ./word_list { WordList }

pub fn add_routes(edit router: http.Router<Text>) {
  router.with(rematching.route_limits(), group => {
    group.write("PUT /colleges/:college/ignored-words", put_words)
  })

  router.read("GET /colleges/:college/ignored-words", show)
}

data SentWords is Json { words: List<Text> }

fn read_words(body: http.Later<SentWords>) -> WordList {
  sent = body.read() catch error.Error { status: 400, .. } { fail bad_words() }
  WordList.read(sent.words) else fail bad_words()
}

fn bad_words() -> error.Error {
  error.bad_request(
    "words must be a list of at most 200 words, each of 2 to 40 letters from A to Z",
    code: "bad_words",
  )
}

fn put_words(
  caller: SignedIn<Text>,
  request: Request,
  college: Str,
  body: http.Later<SentWords>,
) -> Response {
  turn = Turns.next()
  _ = access.officer(database.state(), caller.id, college)  // A stranger's words aren't read.
  listed = read_words(body)
  rematching.save(caller, request, college, NewList { listed }, turn)
}

data NewList { listed: WordList }

NewList is Replacement {
  fn subject(self) -> Subject { :ignored_words }

  fn roster(self, state: State, officer: Officer) -> Roster {
    Roster(officer.students(state), @listed)
  }

  fn is_out_of_date(self, state: State, officer: Officer, roster: Roster) -> Bool {
    not officer.has_students_of(state, roster)
  }

  fn store(self, edit state: State, officer: Officer, roster: Roster) -> Stored {
    replace_list(edit state, officer, roster.ignored_words)
    Stored { reply: http.json_of(200, roster.ignored_words), taken_over: Set() }
  }
}

fn replace_list(edit state: State, officer: Officer, listed: WordList) {
  claim state.has_list(officer.college(), listed)
  claim every other: Text, its_list: WordList {
    if other != officer.college() and (old state).has_list(other, its_list) {
      state.has_list(other, its_list)
    }
  }

  state.ignored_words.put(officer.college(), Private(officer.college(), listed))
}

fn show(caller: SignedIn<Text>, request: Request, college: Str) -> WordList {
  database.read(request, state => access.officer(state, caller.id, college).ignored_words(state))
}
