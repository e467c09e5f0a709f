// What several modules' routes have in common.
import error
import json { Json }
import sql { Row }
import server/http
import server/owned
import ./rules/calendar { Day }

// The reply to a request that adds a row.
pub data Added is Json, Row { id: Int }

// Reads a list's `after` and `limit` from the query string.
pub type Paging = owned.Wanted<100>

pub fn today() -> Day { calendar.day_of(Clock.now()) }

// Adds what a client needs to find its mistake. An error's message is logged, and these aren't.
pub fn with_details(take refusal: error.Error, details: [(Text, Text)]) -> error.Error {
  error.with_sentence(refusal, "details", details)
}

data Refusal is Json { error: Text, code: Text, details: Map<Text, Text> }

pub fn error_response(request: http.Request, failure: error.Error) -> http.Response {
  (_, details) = failure.sentence() else return http.json_errors(request, failure)
  refusal = Refusal {
    error: failure.public_message(),
    code: failure.client_code(),
    details: Map.of_pairs(details),
  }

  http.json(failure.status, json.encode(refusal))
}
