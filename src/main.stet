// A drop box that links resumes to a college's roster. NOTES.md lists the rules that it keeps.
import cores
import settings
import system
import server/attachments
import server/auth
import server/config
import server/http
import server/members
import server/private_rows
import server/saved_state
import ./access
import ./accounts
import ./colleges
import ./decisions
import ./ignored_words
import ./inbox
import ./resumes
import ./state { admin_role, database }
import ./students
import ./turns { Turns }
import ./uploads { max_bytes_per_college }

// A college's rows can only be read for one of its officers, for a recruiter, or by the rules.
claim never uses private_rows.read_as except [access.officer, access.recruiter, state.State.rules]

fn add_routes(edit router: http.Router<Text>) {
  accounts.add_routes(edit router)
  colleges.add_routes(edit router)
  students.add_routes(edit router)
  ignored_words.add_routes(edit router)
  inbox.add_routes(edit router)
  decisions.add_routes(edit router)
  resumes.add_routes(edit router)
  router.health("/healthz", () => true)
}

fn sign_in(request: http.SignInRequest) -> auth.SignIn<Text> {
  members.identify_caller(request, database.members())
}

fn main() {
  system.private_file_modes()  // so that this machine's other users can't read the resumes
  host = settings.host("HOST") else "127.0.0.1"
  port = settings.port("PORT") else 8080
  http_config = http.Config {
    max_body: 65_536,
    staff_role: admin_role,
    logged_params: ["college", "id"],
  }

  // Check the settings first, since opening the data may upgrade it, and that can't be undone.
  http_config.validate(host)
  options = saved_state.Options {
    files: attachments.Options { max_bytes_per_owner: max_bytes_per_college },
  }

  with saved_state.Store = database.open(options), Turns = turns.Counter.new() {
    members.add_admin_from_env("ADMIN_NAME", "ADMIN_PASSWORD", database, role: admin_role)
    cores.each(config.core_count(port), _ => {
      http.serve(
        host,
        port,
        http_config,
        sign_in,
        http.coded_errors,
        add_routes,
        store: database.upkeep(),
      )
    })
  }
}
