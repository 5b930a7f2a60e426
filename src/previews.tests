import multipart
import server/scenarios { Reply, TestClient, anonymous }
import ./helpers {
  add_sheet, new_assistant, new_scanner, quiz_json, red_six, sheet, with_ten_point_quiz,
}

with scenarios

test "a correction, a settling or a deletion that has a query is refused" {
  with_ten_point_quiz((ann, course, quiz) => {
    al = "{quiz}/sheets/{add_sheet(ann, course, sheet("al", red_six))}"
    for query in ["preview=true", "preview=false", "dry_run=1"] {
      corrected = ann.put("{quiz}/keys?{query}", `{"bonus":1.5}`)
      expect corrected.status() == 400
      expect corrected.text_at("message").contains("preview goes in the body")
      expect ann.put("{al}/version?{query}", `{"version":"blue"}`).status() == 400
      expect ann.delete("{al}?{query}").status() == 400
      expect ann.delete("{quiz}?{query}").status() == 400
    }

    previewed = ann.put("{quiz}/keys", `{"bonus":1.5,"preview":true}`)
    expect previewed.json_at("changes.0.after.total") == "7.50"
    expect ann.get("{quiz}/grades.csv").body.contains("al,graded,red,6.00,")
    expect not ann.get(quiz).contains("bonus")
    expect ann.get("{quiz}/sheets?limit=1").int_at("sheets.size") == 1
  })
}

type Body = nothing | object(Text) | batch
data Write { method: Text, path: Text, body: Body = :nothing }

// A request that succeeds for each route that writes. They can be sent in this order.
fn writes(ann: TestClient, course: Str, quiz: Str) -> List<Write> {
  al = "{quiz}/sheets/{add_sheet(ann, course, sheet("al", red_six))}"
  (place, key) = (new_assistant(ann, course, "tom").1, new_scanner(ann, course).1)
  expect ann.delete(place).status() == 204

  account = `{"name":"bo","password":"a&preview=true"}`
  new_key = `{"label":"Room 12","password":"ann password"}`
  listed: List<(Str, Text, Body)> = [
    ("POST", "/join", :object(account)),
    ("POST", "/login", :object(account)),
    ("POST", "/courses", :object(`{"name":"preview"}`)),
    ("PUT", place, :nothing),
    ("DELETE", place, :nothing),
    ("POST", "{course}/scanner-keys", :object(new_key)),
    ("DELETE", key, :nothing),
    ("POST", "{course}/exams", :object(quiz_json("Retake"))),
    ("POST", "{course}/batches", :batch),
    ("PUT", "{quiz}/keys", :object(`{"bonus":1.5}`)),
    ("PUT", "{al}/version", :object(`{"version":"blue"}`)),
    ("DELETE", al, :nothing),
    ("DELETE", quiz, :nothing),
    ("POST", "/logout", :nothing),
  ]

  listed.map(((method, path, body)) => Write { method, path, body })
}

fn send_parts(client: TestClient, method: Str, target: Str, parts: [multipart.Part]) -> Reply {
  form = multipart.encode(parts)
  client.with_header("content-type", form.content_type).call_with_bytes(method, target, form.body)
}

fn batch_parts() -> List<multipart.Part> {
  [:field("exam", "Quiz"), :file("sheet", "jam.txt", "", "")]
}

fn Write.send(self, client: TestClient, query: Str) -> Reply {
  match @body {
    :nothing => client.call(@method, @path + query, "")
    :object(text) => client.call(@method, @path + query, text)
    :batch => send_parts(client, @method, @path + query, batch_parts())
  }
}

// Sends it with a preview in its body, in each format that the route would take.
fn Write.send_previews(self, client: TestClient) -> List<Reply> {
  field: multipart.Part = :field("preview", "true")
  match @body {
    :nothing => [
      client.call(@method, @path, `{"preview":true}`),
      client.call(@method, @path, `{preview:true}`),
      client.call(@method, @path, "preview=true", :form),
      send_parts(client, @method, @path, [field]),
    ]
    :object(text) => [client.call(@method, @path, `{"preview":true,` + text[1..])]
    :batch => [send_parts(client, @method, @path, batch_parts() + [field])]
  }
}

test "no route saves anything for a request that asks for a preview" {
  with_ten_point_quiz((ann, course, quiz) => {
    requests = writes(ann, course, quiz)

    // A new route needs a request in `writes`.
    expect requests.size == scenarios.served_routes().count(((method, _)) => method != "GET")

    for request in requests {
      before = scenarios.stored_rows()
      for query in ["?preview=true", "?preview", "?a=1&Preview=1", "?%70review=1", "?%=preview"] {
        expect request.send(ann, query).status() == 400
      }

      for reply in request.send_previews(ann) {
        expect reply.status() == if request.path.ends_with("/keys") { 200 } else { 400 }
      }

      expect scenarios.stored_rows() == before
      expect request.send(ann, "").status() < 300 and scenarios.stored_rows() != before
    }
  })
}

test "any other query is refused just by a correction, a settling or a deletion" {
  with_ten_point_quiz((ann, course, quiz) => {
    for request in writes(ann, course, quiz) {
      before = scenarios.stored_rows()
      status = request.send(ann, "?station=12").status()
      if request.method == "POST" or (request.method == "PUT" and request.body is :nothing) {
        expect status < 300
      } else {
        expect status == 400 and scenarios.stored_rows() == before
        expect request.send(ann, "?").status() < 300
      }
    }
  })
}
