// These tests play one scene on two servers whose keys or grades differ. Everyone but the teacher
// then tries every route, and has to be sent the same replies by both.
//
// server/two_worlds can't finish a scene with an exam in it, since it tries every word of the scene
// in every parameter. Here a parameter only gets ids of its own kind, and one that's unknown.
import json
import server/scenarios { Reply, TestClient, anonymous }
import ./helpers {
  add_course, add_quiz, add_short_quiz, correction_json, new_assistant, new_scanner, partial,
  perfect, quiz_json, sheet, sign_up, tied, upload, with_server,
}

with scenarios

// What Ann's course holds. She settles the sheet at `settled`, as the version called `settled_as`.
data World { exam: Text, files: List<(Text, Text)>, settled: Size, settled_as: Text }

fn usual_world() -> World {
  files = [sheet("al", perfect), sheet("bea", tied), sheet("cy", tied)]
  World { exam: quiz_json("Quiz"), files, settled: 1, settled_as: "red" }
}

// It has the quiz's size and maximum, and nothing else in common with it. Here `perfect` ties and
// `tied` doesn't, and there's a bonus.
fn world_with_other_keys() -> World {
  exam = `
    {"name":"Quiz","options":4,"bonus":0.75,"versions":[
      {"name":"odd","questions":[
        {"correct":"AB","points":3},{"correct":"D","points":0.5},{"correct":"A","points":0.5}]},
      {"name":"even","questions":[
        {"correct":"C"},{"correct":"B","points":2},{"correct":"B"}]}]}
    `

  World { ..usual_world(), exam, settled: 0, settled_as: "odd" }
}

// Each sheet has another student and another status, and there's one more of them.
fn world_with_other_grades() -> World {
  files: List<(Text, Text)> = [
    ("al.txt", "student: di\n{tied}"),
    ("bea.txt", "student: ed\n{partial}"),
    ("cy.txt", "student: flo\n{perfect}"),
    ("jam.txt", ""),
  ]

  World { ..usual_world(), files, settled: 0, settled_as: "gold" }
}

// The stranger teaches a course of their own, which has a scanner.
type Role = teacher | assistant | scanner | former_assistant | stranger | strangers_scanner | guest

// The values to try in each of a path's parameters.
data Ids { course: Text, exam_id: Text, member: Text, sheets: List<Text>, key: Text }

fn Ids.values_for(self, parameter: Str) -> List<Text> {
  match parameter {
    ":course" => [@course]
    ":exam_id" => [@exam_id]
    ":member" => [@member]
    ":id" => @sheets + [@key]
    else => panic("say which ids to try in {parameter}")
  }
}

fn Ids.paths(self, pattern: Str) -> List<Text> {
  var paths: List<Text> = [""]
  for part in pattern.trim_prefix("/").split('/') {
    values: List<Text> = if part.starts_with(":") {
      @values_for(part) + ["unknown"]
    } else {
      [part]
    }

    paths = paths.flat_map(path => values.map(value => "{path}/{value}"))
  }

  paths
}

fn last_part(path: Str) -> Text { path.cut_last('/').1 else panic("a path has a slash") }

// Fills a new server, and returns a client for each role, in order.
fn set_up(world: World) -> (List<TestClient>, Ids) {
  (ann, bo) = (sign_up("ann"), sign_up("bo"))
  (course, other_course) = (add_course(ann), add_course(bo))
  _ = add_quiz(bo, other_course)
  (tom, place) = new_assistant(ann, course, "tom")
  (former, former_place) = new_assistant(ann, course, "former")
  expect ann.delete(former_place).status() == 204
  (scanner, key) = new_scanner(ann, course)

  exam_id = ann.post("{course}/exams", world.exam).text_at("id")
  batch = upload(ann, course, world.files)
  sheets = List.filled_by(3, i => batch.text_at("sheets.{i}.id"))
  choice = json.object().put("version", world.settled_as).finish()
  path = "{course}/exams/{exam_id}/sheets/{sheets[world.settled]}/version"
  expect ann.put(path, choice).status() == 200

  ids = Ids {
    course: last_part(course),
    exam_id,
    member: last_part(place),
    sheets,
    key: last_part(key),
  }

  ([ann, tom, scanner, former, bo, new_scanner(bo, other_course).0, anonymous()], ids)
}

// Sends each request that might draw a secret out of the route.
fn probe(client: TestClient, method: Str, path: Str, world: World) -> List<Reply> {
  if method == "GET" { return [client.get(path), client.get("{path}?limit=1")] }

  if path.strip_suffix("/batches") is some(course) {
    made_up = [sheet("x", perfect), sheet("y", partial), sheet("z", tied), sheet("short", "1000\n")]
    return [
      upload(client, course, made_up),
      upload(client, course, world.files[..3]),
      upload(client, course, made_up, exam: "Other"),
    ]
  }

  key = json.object().put("label", "spy").put("password", "{client.name} password").finish()
  bodies: List<Text> = match "{method} {last_part(path)}" {
    "POST courses" => [`{"name":"ann's course"}`]
    "POST exams" => [quiz_json("Quiz")]
    "POST scanner-keys" => [key]
    "PUT keys" => [correction_json(preview: true), correction_json(preview: false), `{"bonus":1}`]
    "PUT version" => [`{"version":"red"}`, `{"version":"odd"}`]
    else => [""]
  }

  bodies.map(body => client.call(method, path, body))
}

// Ids are random, so they differ between servers whatever the secrets are.
fn without_ids(text: Str) -> Text {
  var masked = "", run = ""
  for char in "{text}\n".chars {
    if char is '0'..='9' | 'a'..='f' {
      run.push_char(char)
    } else {
      masked.add(if run.size == 32 { "ID" } else { run[..] })
      masked.push_char(char)
      run.clear()
    }
  }

  masked.trim_suffix("\n")
}

// `attempt` is the request's position among those that `probe` sent to the path.
data Seen { route: Text, path: Text, attempt: Int, reply: Text }

fn text_of(reply: Reply) -> Text {
  // Any of these would mean that the request didn't get as far as the data.
  expect reply.status() is not 400 | 429 and reply.status() < 500

  headers =
    reply.header_text.lines().filter(line => line.cut(':').0 is not "date" | "content-length")
  without_ids("{headers.join("\n")}\n{reply.body}")
}

// Has `role` try every route but those for signing in and out. The teacher only reads.
fn seen_by(role: Role, world: World) -> List<Seen> {
  var seen = List<Seen>()
  with_server(() => {
    (clients, ids) = set_up(world)
    for (method, pattern) in scenarios.served_routes() {
      if pattern is "/join" | "/login" | "/logout" { continue }
      if role == :teacher and method != "GET" { continue }

      route = "{method} {pattern}"
      for path in ids.paths(pattern) {
        for attempt, reply in probe(clients[Int(role)], method, path, world) {
          seen.push(Seen { route, path: without_ids(path), attempt, reply: text_of(reply) })
        }
      }
    }
  })

  seen
}

const batch_route = "POST /courses/:course/batches"

test "nobody but the teacher is sent anything that depends on the keys or the grades" {
  role = each(Role.all.filter(role => role != :teacher))
  usual = seen_by(role, usual_world())
  for world in [world_with_other_keys(), world_with_other_grades()] {
    other = seen_by(role, world)
    expect other.size == usual.size
    for i, seen in usual { expect other[i] == seen }
  }

  // A server that took no batches would pass too.
  was_accepted =
    usual.any(seen => seen.route == batch_route and seen.reply.starts_with("HTTP/1.1 200"))
  expect was_accepted == (role is :assistant | :scanner)
}

// A sheet's id comes from its file, so a 404 for a guess at one would rule out those marks.
test "an id that exists gets the same refusal as one that doesn't" {
  role = each(Role.all.filter(role => role != :teacher))
  var first_replies = Map<(Text, Int), Text>()
  for seen in seen_by(role, usual_world()) {
    // Those who work in the course know that it exists.
    if role is :assistant | :scanner and seen.path.starts_with("/courses/unknown") { continue }
    expect seen.reply == first_replies.get_or_insert((seen.route, seen.attempt), seen.reply)
  }
}

test "the teacher can tell the worlds apart" {
  usual = seen_by(:teacher, usual_world())
  other = seen_by(:teacher, each(world_with_other_keys(), world_with_other_grades()))
  for ending in ["/sheets", "/sheets/:id", "/review", "/grades.csv"] {
    route = "GET /courses/:course/exams/:exam_id{ending}"
    expect usual.filter(seen => seen.route == route) != other.filter(seen => seen.route == route)
  }
}

// What an assistant is sent for the eight sheets that have one bubble filled.
fn reply_to_single_bubbles(red: [Str; 2], blue: [Str; 2]) -> Text {
  rows = ["1000", "0100", "0010", "0001"]
  files = rows.flat_map(row => [sheet("1-{row}", "{row}\n0000"), sheet("2-{row}", "0000\n{row}")])
  var seen = ""
  with_server(() => {
    ann = sign_up("ann")
    course = add_course(ann)
    _ = add_short_quiz(ann, course, red, blue)
    reply = upload(new_assistant(ann, course, "tom").0, course, files)
    expect reply.int_at("sheets.size") == 8 and not reply.body.contains("problem")
    seen = text_of(reply)
  })

  seen
}

test "an assistant can't find the correct bubbles by filling one at a time" {
  expect reply_to_single_bubbles(red: ["A", "B"], blue: ["B", "C"])
    == reply_to_single_bubbles(red: ["C", "D"], blue: ["D", "A"])
}
