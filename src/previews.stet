// Only a correction has a preview, which is asked for in its body. A route ignores what it doesn't
// read, so a request that asks for one anywhere else is refused here, before it can be saved.
import error
import json
import multipart
import server/http { Request, Response }

// `max_body` is the server's usual limit on a body.
pub data RefuseStrayPreviews { max_body: Size }

pub RefuseStrayPreviews is http.Order<Text> {
  fn answer(self, edit arrived: http.Arrived<Text>, steps: http.OrderSteps<Text>) -> Response {
    arrived.require_path()
    route = arrived.require_route()
    if route.writes {
      arrived.require_caller()
      check_query(arrived.request(), arrived.pattern(route))
      if not checks_its_own_body(arrived.pattern(route)) {
        arrived.read_body(steps, @max_body)
        check_body(arrived.request(), arrived.body())
      }
    }

    arrived.run(steps, route)
  }
}

// These routes' bodies may be too large to read here. They refuse any field that they don't know.
fn checks_its_own_body(pattern: Str) -> Bool {
  ["/keys", "/exams", "/batches"].any(ending => pattern.ends_with(ending))
}

fn check_query(request: Request, pattern: Str) {
  query = request.target().cut('?').1 else return
  if query.is_empty() { return }

  error.check(
    not pattern.ends_with("/keys"),
    "A correction takes no query: preview goes in the body.",
  )
  error.check(
    request.method != "DELETE" and not pattern.ends_with("/version"),
    "This takes no query, and can't be previewed.",
  )
  if mentions_preview(query) { fail no_preview() }
}

fn check_body(request: Request, body: [u8]) {
  text = body.utf8_lossy()
  has_preview = if json.try_decode<json.Tree>(text) is some(tree) {
    tree.at("preview").has_value()
  } else if request.header("content-type") is some(kind) and multipart.is_form(kind) {
    multipart.read_fields(kind, body).any(((name, _)) => name == "preview")
  } else {
    // This is a form, or JSON that's malformed, as when a shell has eaten its quotes.
    text.split('&').any(field => mentions_preview(field.cut('=').0))
  }

  if has_preview { fail no_preview() }
}

fn mentions_preview(encoded: Str) -> Bool {
  (encoded.percent_decode() else encoded).lower_ascii().contains("preview")
}

fn no_preview() -> error.Error {
  error.with_field(error.bad_request("is only for a correction"), "preview")
}
