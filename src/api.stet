// What several modules' routes have in common.
import error
import json { Json }
import sql { Row }
import server/http
import server/owned
import ./rules/calendar { Day }
import ./rules/credit { Owner }
import ./rules/values { PersonId }

// The reply to a request that adds a row.
pub data Added is Json, Row { id: Int }

// Reads a list's `after` and `limit` from the query string.
pub type Paging = owned.Wanted<100>

pub fn today() -> Day { calendar.day_of(Clock.now()) }

pub type BasisView = territory | exception | unassigned
pub BasisView is Json
pub BasisView is Row

// An account's owner, or the lack of one, as replies show it and as credits are saved.
pub data OwnerView is Json, Row { basis: BasisView, person_id: PersonId?, territory: Text? }

pub spec fn OwnerView.stands_for(self, owner: Owner?) -> Bool {
  @person_id == owner?.person_id and match @basis {
    :unassigned => owner is none and @territory is none
    :exception => owner?.basis == :exception and @territory is none
    :territory => owner?.basis is some(:territory(name)) and @territory == name
  }
}

pub fn view_owner(owner: Owner?) -> OwnerView {
  claim result.stands_for(owner)

  match owner {
    none => OwnerView { basis: :unassigned, person_id: none, territory: none }
    some(Owner { person_id, basis: :exception }) => OwnerView {
      basis: :exception,
      person_id,
      territory: none,
    }
    some(Owner { person_id, basis: :territory(name) }) => OwnerView {
      basis: :territory,
      person_id,
      territory: name,
    }
  }
}

// Adds what a client needs to find its mistake. An error's message is logged, and these aren't.
pub fn with_details(take refusal: error.Error, details: [(Text, Text)]) -> error.Error {
  error.with_sentence(refusal, "details", details)
}

data Refusal is Json { error: Text, code: Text, details: Map<Text, Text> }

pub fn error_response(request: http.Request, failure: error.Error) -> http.Response {
  (_, details) = failure.sentence() else return http.json_errors(request, failure)
  refusal = Refusal {
    error: failure.public_message(),
    code: failure.client_code(),
    details: Map.of_pairs(details),
  }

  http.json(failure.status, json.encode(refusal))
}
