// Checks that connections which a stranger holds open, whatever they've sent, don't get batches
// refused. Those are large enough, and from enough senders, to use all the files that they may.
import exec
import json { Json }
import net
import settings
import sockets
import tasks
import web
import ./built { Created, batch, new_teacher, quiz, start }

const held_count = 3_100
const batch_sizes: List<Size> = [999, 999, 400, 85]

// What each connection sends before it goes quiet.
table Opening   | text: Str {
  nothing       | ""
  half_a_header | "POST /login HTTP/1.1\r\nhost: local"
  half_a_body   | "POST /login HTTP/1.1\r\nhost: localhost\r\ncontent-length: 99\r\n\r\nname"
  a_request     | "GET /healthz HTTP/1.1\r\nhost: localhost\r\n\r\n"
}

data NewKey is Json { key: Text }
data Receipts is Json { sheets: List<Created> }

// Connects from another address than the batches come from.
fn connect_as_stranger() -> net.Conn {
  port = settings.port("PORT") else panic("PORT isn't set")
  :ok(connection) = Sockets.open(:ipv4) else panic("there's no socket left")
  if Sockets.bind(connection, "127.0.0.2", 0) is not :done { panic("127.0.0.2 can't be used") }
  if Sockets.connect(connection, "127.0.0.1", port) is not :connected { panic("it can't connect") }
  connection
}

fn scanner_of(teacher: web.Client, course: Str) -> web.Client {
  url = settings.url("URL") else panic("URL isn't set")
  asked = `{"label":"Room 12","password":"a long password"}`
  key = teacher.post_json<NewKey>("/courses/{course}/scanner-keys", asked).key
  web.Client { site: web.site(url), timeout: 120s, auth: web.bearer_from_secret(key, url) }
}

fn send_batch(teacher: web.Client, scanner: web.Client, course: Str, size: Size) {
  exam = teacher.post_json<Created>("/courses/{course}/exams", quiz).id
  form = batch(0, size)
  call = web.Request { method: "POST", body: :bytes(form.content_type, form.body) }
  receipts = json.decode<Receipts>(scanner.request("/courses/{course}/batches", call).body)
  if receipts.sheets.size != size { panic("receipts are missing") }

  grades = teacher.get("/courses/{course}/exams/{exam}/grades.csv").body.utf8_lossy()
  if grades.count(",graded,red,1.00,") != size { panic("sheets are lost") }
}

fn main() {
  for opening in Opening.all {
    server = start()
    teachers = List.filled_by(batch_sizes.size, i => new_teacher("{opening.name}{i}"))
    scanners = teachers.map(((teacher, course)) => scanner_of(teacher, course))

    var held = List<net.Conn>()
    for _ in 0..held_count {
      connection = connect_as_stranger()
      connection.add(opening.text) catch _ { continue }  // The server may have closed it already.
      held.push(connection)
    }

    _ = tasks.map_index(batch_sizes.size, i => {
      send_batch(teachers[i].0, scanners[i], teachers[i].1, batch_sizes[i])
    })

    held.clear()
    _ = exec.stop(server, :kill, 0s)
  }
}
