// The routes by which an officer settles a file.
import error
import json { Json }
import server/http { Request, Response, SignedIn }
import server/private_rows { Private }
import server/verbs { Verbs }
import ./access
import ./inbox
import ./state { database }
import ./words

pub fn add_routes(edit router: http.Router<Text>) {
  router.write("PUT /colleges/:college/files/:id/decision", decide)
  router.write("DELETE /colleges/:college/files/:id/decision", withdraw)
}

data Link { roll: Text }
type Action = link(Link) | reject
Action is Json { tag = :member("action") }

fn decide(
  caller: SignedIn<Text>,
  request: Request,
  college: Str,
  id: Str,
  action: Action,
) -> Response {
  settle(caller, request, college, id, action)
}

fn withdraw(caller: SignedIn<Text>, request: Request, college: Str, id: Str) -> Response {
  settle(caller, request, college, id, none)
}

// With no action, the file goes back to the matcher.
fn settle(
  caller: SignedIn<Text>,
  request: Request,
  college: Str,
  id: Str,
  action: Action?,
) -> Response {
  database.write(request, caller, (state, tx) => {
    officer = access.officer(state, tx.user_id, college)
    name = (tx.members.get(tx.user_id) else panic("a signed-in caller is a member")).name
    roster = officer.roster(state)
    var upload = officer.file(state, id)
    match action {
      some(:link(link)) => {
        entry = roster.find(words.roll_key(link.roll))
          else fail error.new(422, "that roll number isn't on the roster", code: "unknown_roll")
        upload.filing.link(entry, name, tx.now)
      }
      some(:reject) => upload.filing.reject(name, tx.now)
      none => upload.filing.withdraw_decision()
    }

    // A new link is to the very student who's stored under its roll number.
    prove if state.has_true_keys() and upload.filing.decision?.ruling is some(:link(roll, chosen)) {
      state.student(officer.college(), roll) == some(chosen)
        and upload.filing.suits(roll, chosen, roster)
    }

    state.files.put(officer.key(id), Private(officer.college(), upload))
    http.json_of(200, inbox.view(id, upload, roster))
  })
}
