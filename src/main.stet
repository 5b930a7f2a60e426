// A service that grades scanned bubble sheets. NOTES.md lists what must always hold.

import cores
import settings
import system
import server/account
import server/attachments
import server/auth
import server/config
import server/http
import server/members
import server/private_rows
import server/saved_state
import server/slots
import ./access
import ./accounts
import ./batches
import ./corrections
import ./courses
import ./exams
import ./grades
import ./join_code { JoinCode }
import ./open_files
import ./previews { RefuseStrayPreviews }
import ./results
import ./scanners
import ./secrets
import ./state { database }

// A course's private rows can only be read by the rules, or by way of these functions in
// access.stet, whose claims say for whom.
claim never uses private_rows.read_as except [access.teacher, access.uploader, state.State.rules]
claim never uses private_rows.Private.read_for_index except [state.ExamIndexes.add_keys]

// This is the one way that anyone but a teacher gets an exam with its keys.
claim never uses access.Uploader.exam_named except [batches.submit]

// Files that are stored together all stay open until they're saved, so they have to wait for room.
claim before attachments.create_many(_) inside slots.run_when_free_by_size { true }

// A request only signs up once it has passed the join code's check, and server/members' other
// ways to add a member aren't used.
claim before members.sign_up_by_name(request, _) inside accounts.join {
  JoinCode.check(_, request) returned _
}

claim never uses account.sign_up_with_rules except [members.sign_up_by_name]
claim never uses members.add_account except [members.sign_up_by_name]
claim never uses members.sign_up_with_identity
claim never uses members.sign_up_as_guest
claim never uses members.add_admin_from_env
claim never uses members.add_admin_from_env_with

fn add_routes(edit router: http.Router<Text>) {
  accounts.add_routes(edit router)
  courses.add_routes(edit router)
  exams.add_routes(edit router)
  corrections.add_routes(edit router)
  batches.add_routes(edit router)
  results.add_routes(edit router)
  grades.add_routes(edit router)
  scanners.add_routes(edit router)
  router.health("/healthz", () => true)
}

fn sign_in(request: http.SignInRequest) -> auth.SignIn<Text> {
  members.identify_caller(request, database.members())
}

// HOSTS lists the names that the server answers to, DATA is the folder for its data, and JOIN_CODE
// is what people need to sign up.
fn main() {
  system.private_file_modes()  // so that this machine's other users can't read what it saves
  host = settings.host("HOST") else "127.0.0.1"
  port = settings.port("PORT") else 8080

  http_config = http.Config {
    max_body: 65_536,
    max_connections: open_files.max_connections(open_files.allowed()),

    // This also limits the wait for a turn to run, even on a route with a longer limit of its own.
    time_limit: batches.max_wait,
    logged_params: ["course", "exam_id", "id", "member"],
  }

  // Check the settings first, since opening the data may upgrade it, and that can't be undone.
  http_config.validate(host)
  code = join_code.from_settings()
  with settings.Given = settings.give(code), saved_state.Store = database.open() {
    // Up to four cores serve requests. They share what's provided above, and each has its own
    // copy of anything that's created inside this call.
    cores.each(config.core_count(port), _ => {
      http.serve(
        host,
        port,
        http_config,
        sign_in,
        http.coded_errors,
        add_routes,
        store: database.upkeep(),
        order: RefuseStrayPreviews { max_body: http_config.max_body },
      )
    })
  }
}
