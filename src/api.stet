// What several modules' routes have in common.
import error
import json { Json }
import sql { Row }
import server/http
import server/owned
import ./rules/calendar { Day, Period }

// For a route that may take, read or show a whole map, or restate many deals. With a map of the
// largest size, that takes some seconds.
pub const large_request = http.Options { max_body: 2_000_000, cpu: 15s, memory: 1 << 30 }

// The reply to a request that adds a row.
pub data Added is Json, Row { id: Int }

// Reads a list's `after` and `limit` from the query string.
pub type Paging = owned.Wanted<100>

// The day on which a forecast or a preview supposes that open deals close.
pub data IfClosed is http.Query { closed_on: Day? = none }

pub data Window is http.Query { first_day: Day, last_day: Day }

pub fn Window.period(self) -> Period {
  error.check(@first_day <= @last_day, "the period can't end before it starts")
  Period { first_day: @first_day, last_day: @last_day }
}

pub fn today() -> Day { calendar.day_of(Clock.now()) }

// Adds what a client needs to find its mistake. An error's message is logged, and these aren't.
pub fn with_details(take refusal: error.Error, details: [(Text, Text)]) -> error.Error {
  error.with_sentence(refusal, "details", details)
}

data Refusal is Json { error: Text, code: Text, details: Map<Text, Text> }

pub fn error_response(request: http.Request, failure: error.Error) -> http.Response {
  (_, details) = failure.sentence() else return http.json_errors(request, failure)
  refusal = Refusal {
    error: failure.public_message(),
    code: failure.client_code(),
    details: Map.of_pairs(details),
  }

  http.json(failure.status, json.encode(refusal))
}
