import json
import tasks
import server/scenarios { Reply, anonymous, as_user, start }
import ./helpers { new_scanner, perfect, sheet, upload, with_quiz, with_server }

with scenarios

// In a scene, this removes the variable.
const no_code = "JOIN_CODE="

fn join_as(name: Str, code: Str?) -> Reply {
  var body = json.object().put("name", name).put("password", "{name} password")
  if code is some(text) { body = body.put("code", text) }
  anonymous().post("/join", body.finish())
}

fn can_log_in(name: Str) -> Bool {
  anonymous().post("/login", "name={name}&password={name}+password", :form).status() == 200
}

fn is_bad_code(reply: Reply) -> Bool {
  reply.status() == 403 and reply.text_at("error") == "bad_code"
}

test "without the join code nobody gets an account, or learns that a name is taken" {
  with_quiz((_, _, _) => {
    start(["JOIN_CODE=staff room 2027"])
    for code in [none, some(""), some("Staff room 2027"), some("staff room 20271")] {
      refusal = join_as("dee", code)
      expect is_bad_code(refusal) and not can_log_in("dee")
      taken = join_as("ann", code)
      expect is_bad_code(taken) and taken.body == refusal.body
    }
  })
}

test "the join code is needed to sign up and for nothing else, however it changes" {
  with_quiz((ann, course, _) => {
    (scanner, _) = new_scanner(ann, course)

    start(["JOIN_CODE=staff room 2027"])
    joined = join_as("dee", "staff room 2027")
    expect joined.status() == 200
    dee = as_user("dee").with_login(joined)
    expect join_as("ann", "staff room 2027").status() == 409

    for setting in ["JOIN_CODE=staff room 2027", "JOIN_CODE=twelve bytes", no_code] {
      start([setting])
      for member in [ann, dee] {
        expect member.get("/courses").status() == 200 and can_log_in(member.name)
      }

      expect upload(scanner, course, [sheet("s1", perfect)]).status() == 200
    }
  })
}

test "only the code that the server was last started with counts" {
  with_quiz((_, _, _) => {
    start(["JOIN_CODE=staff room 2027"])
    start(["JOIN_CODE=twelve bytes"])
    expect is_bad_code(join_as("eve", "staff room 2027"))
    expect join_as("eve", "twelve bytes").status() == 200

    start([no_code])
    expect join_as("fay", none).status() == 200
    expect join_as("gil", "twelve bytes").status() == 200
  })
}

// No environment variable can hold a NUL.
type Code = Text where it.size >= 12 and not it.bytes.has(0)

test "whatever the join code is, just that text gets an account" (code: Code, other: Code) {
  near_misses: List<Text> = [
    other,
    code.first_bytes(code.size - 1),
    code.last_bytes(code.size - 1),
    " {code}",
    "{code} ",
    code.upper_ascii(),
    code.lower_ascii(),
  ]

  with_server(() => {
    start(["JOIN_CODE={code}"])
    for guess in near_misses.filter(text => text != code) {
      expect is_bad_code(join_as("dee", guess))
      form = "name=dee&password=dee+password&code={guess.percent_encode()}"
      expect is_bad_code(anonymous().post("/join", form, :form))
    }

    // She'd get 409 if any of those had made her account.
    expect join_as("dee", code).status() == 200
    form = "name=eve&password=eve+password&code={code.percent_encode()}"
    expect anonymous().post("/join", form, :form).status() == 200
  })
}

test "the join code is never sent, logged or saved" {
  with_server(() => {
    (code, since) = ("staff-room-2027", scenarios.checkpoint())
    start(["JOIN_CODE={code}"])
    replies = [
      join_as("dee-the-teacher", code),
      join_as("dee-the-teacher", code),
      join_as("", code),
      join_as("eve", none),
      join_as("eve", "{code}1"),
      join_as("eve", "{code}\u{0}"),
      anonymous().post("/join", "\{\"code\":\"{code}\""),
    ]

    expect replies.map(reply => reply.status()) == [200, 409, 400, 403, 403, 400, 400]
    expect not replies.any(reply => reply.contains(code))

    scenarios.send_sigterm()
    expect since.was_logged("/join") and since.places_reached(code).is_empty()
    expect not since.output().contains(code)
    expect scenarios.count_writes_containing("dee-the-teacher") > 0
    expect scenarios.count_writes_containing(code) == 0
  })
}

test "an address gets 600 wrong codes, even all at once, and then has to wait" {
  set_time_limit(2m)
  with_server(() => {
    start(["JOIN_CODE=staff room 2027"])
    expect join_as("dee", "staff room 2027").status() == 200

    replies = tasks.map_index(610, i => join_as("eve", "staff room {i}"))
    expect replies.count(reply => is_bad_code(reply)) == 600
    expect replies.count(reply => reply.status() == 429) == 10
    expect join_as("eve", "staff room 2027").status() == 429
    expect can_log_in("dee")

    // That earns one more guess, and a right code doesn't use it up.
    scenarios.wait(6s)
    for name in ["eve", "fay"] { expect join_as(name, "staff room 2027").status() == 200 }
  })
}
