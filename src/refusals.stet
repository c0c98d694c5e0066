// Errors that quote the desk's data. An error's own message is logged, and unpublished figures
// mustn't be, so those go to the client as details.
import error
import json { Json }
import server/http

// Returns `e` with one more field for its response.
pub fn with_detail<T: Json>(take e: error.Error, field: Str, value: T) -> error.Error {
  error.with_attachment(e, field, json.encode(value).into_bytes())
}

pub fn respond(request: http.Request, e: error.Error) -> http.Response {
  [(field, value)] = e.attachments() else return http.json_errors(request, e)
  detail = value.utf8() else panic("a detail is JSON")
  body = json.object().put("error", e.public_message()).put("code", e.client_code())
  http.json(e.status, body.raw(field, detail).finish())
}
