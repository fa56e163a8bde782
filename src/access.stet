// Who may do what. Handlers don't test the caller themselves.
import server/http { SignedIn }
import ./state { admin_role, State }

// An officer knows only their own college. Recruiters and the admin know them all.
pub fn sees_college(state: State, caller: SignedIn<Text>, college: Str) -> Bool {
  match state.roles.get(caller.id) {
    some(:officer(own)) => own == college
    some(:recruiter) => true
    none => caller.role >= admin_role
  }
}
