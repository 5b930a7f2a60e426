// Checks that connections which a stranger holds open don't get a full batch refused.
import exec
import json { Json }
import net
import settings
import sockets
import web
import ./built { Created, batch, new_teacher, quiz, start }

const held_count = 3_100
const batch_size = 999

data NewKey is Json { key: Text }
data Receipts is Json { sheets: List<Created> }

// Connects from another address than the batches come from.
fn connect_as_stranger() -> net.Conn {
  port = settings.port("PORT") else panic("PORT isn't set")
  :ok(connection) = Sockets.open(:ipv4) else panic("there's no socket left")
  if Sockets.bind(connection, "127.0.0.2", 0) is not :done { panic("127.0.0.2 can't be used") }
  if Sockets.connect(connection, "127.0.0.1", port) is not :connected { panic("it can't connect") }
  connection
}

fn scanner_of(teacher: web.Client, course: Str) -> web.Client {
  url = settings.url("URL") else panic("URL isn't set")
  asked = `{"label":"Room 12","password":"a long password"}`
  key = teacher.post_json<NewKey>("/courses/{course}/scanner-keys", asked).key
  web.Client { site: web.site(url), timeout: 120s, auth: web.bearer_from_secret(key, url) }
}

fn main() {
  server = start()
  (api, course) = new_teacher("ann")
  exam = api.post_json<Created>("/courses/{course}/exams", quiz).id
  scanner = scanner_of(api, course)

  var held = List<net.Conn>()
  for _ in 0..held_count { held.push(connect_as_stranger()) }

  form = batch(0, batch_size)
  call = web.Request { method: "POST", body: :bytes(form.content_type, form.body) }
  receipts = json.decode<Receipts>(scanner.request("/courses/{course}/batches", call).body)
  if receipts.sheets.size != batch_size { panic("receipts are missing") }

  grades = api.get("/courses/{course}/exams/{exam}/grades.csv").body.utf8_lossy()
  if grades.count(",graded,red,1.00,") != batch_size { panic("sheets are lost") }

  held.clear()
  _ = exec.stop(server, :kill, 0s)
}
