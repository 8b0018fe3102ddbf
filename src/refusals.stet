// Refusals whose message quotes what somebody entered. The caller is told, and the log isn't.
import error
import json
import server/http { Request, Response }

pub fn explained(take refusal: error.Error, message: Str) -> error.Error {
  error.with_sentence(refusal, `{message}`, [("message", message)])
}

// Makes the response for every failure, in the shape of `http.coded_errors`. The library's failures
// may have sentences too, and it words those itself.
pub fn respond(request: Request, failure: error.Error) -> Response {
  some((`{message}`, [(_, message)])) =
    failure.sentence() else return http.coded_errors(request, failure)
  body = json.object().put("error", failure.client_code()).put("message", message)
  http.json(failure.status, body.finish())
}
