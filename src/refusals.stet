// Errors that name the item or the rule that they're about.
import error
import json
import server/http

// The name goes to the caller as a field of the reply, and isn't logged. `render` doesn't show the
// sentence, but the library drops the values of an empty one.
pub fn naming(take refusal: error.Error, field: Str, name: Str) -> error.Error {
  error.with_sentence(refusal, "See the fields.", [(copy field, copy name)])
}

pub fn render(request: http.Request, e: error.Error) -> http.Response {
  (_, names) = e.sentence() else return http.json_errors(request, e)
  var body = json.object().put("error", e.public_message()).put("code", e.client_code())
  for (field, name) in names { body = body.put(field, name) }
  http.json(e.status, body.finish())
}
