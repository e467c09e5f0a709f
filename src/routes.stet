// Adds routes as server/verbs does, with one more check. The library ignores a query name that a
// handler doesn't read, and these refuse it. A route's names are the fields of its handler's
// `http.Query` parameters, so there's no list to keep up to date.
import error
import json
import serving
import url
import server/db { Tx }
import server/http { Input, Reply }
import server/marks
import server/owned
import server/repeats
import server/row_ids
import server/verbs { Caller, Outcome, Verbs }

// ## The verbs
// W is the handler's first parameter, and `..A` stands for those that are read from the request.

pub inline fn read<W: Caller<Text>, A: record of Input + Named, R: Reply>(
  edit router: http.Router<Text>,
  route: verbs.Route<http.Reads, Text, Strict<W, A>, A, R>,
  handler: exposed fn(
    W,
    ..A,
  ) -> R fails error.Error | json.Error allowing serving.Traceless and marks.InRead and marks.Markup,
) {
  from handler

  router.read(route, (strict, ..inputs) => handler(strict.caller, ..inputs))
}

pub inline fn query<W: Caller<Text>, A: record of Input + Named, R: Reply>(
  edit router: http.Router<Text>,
  route: verbs.Route<http.Reads, Text, Strict<W, A>, A, R>,
  handler: readonly fn(
    W,
    edit Tx,
    ..A,
  ) -> R fails error.Error | json.Error allowing serving.Reads and marks.Markup,
) {
  from handler

  router.query<Strict<W, A>, Tx, A, R>(
    route,
    (strict, edit tx, ..inputs) => handler(strict.caller, edit tx, ..inputs),
  )
}

pub inline fn change<W: Caller<Text>, A: record of Input + Named, O: row_ids.Searchable + Outcome of db.Recorded>(
  edit router: http.Router<Text>,
  route: verbs.Route<http.Writes, Text, Strict<W, A>, A, O>,
  handler: pure fn(W, edit Tx, ..A) -> O fails error.Error | json.Error allowing marks.InTx,
  key: repeats.Use = :optional,
) {
  from handler

  router.change<Strict<W, A>, Tx, A, O>(
    route,
    (strict, edit tx, ..inputs) => handler(strict.caller, edit tx, ..inputs),
    key,
  )
}

// ## The check

// The caller W, once their query is known to have only names that the inputs A take.
pub check Strict<W, A> { caller: W }

pub Strict<W: Caller<Text>, A: record of Input + Named> is Caller<Text> {
  By = W.By
  Given = W.Given
  Tx = W.Tx
  checks = W.checks
  role = W.role
  may_write = W.may_write
  never_refuses = W.never_refuses

  fn enter(by: W.By, request: http.Request) {
    W.enter(by, request)
    check_names(request, names_of<A>)
  }

  fn admit(take by: W.By, given: W.Given, edit tx: W.Tx) -> Strict<W, A> {
    Strict { caller: W.admit(by, given, edit tx) }
  }

  fn rank(self) -> Int { @caller.rank() }
}

fn check_names(request: http.Request, known: [Text]) {
  (_, query_string) = request.target().cut('?')
  for pair in url.parse_query(query_string else return) {
    if not known.has(pair.name) {
      fail error.with_field(
        error.bad_request("isn't a known field", code: "unknown_name"),
        pair.name,
      )
    }
  }
}

// ## The names that a handler takes

const names_of<A: record of Input + Named>: List<Text> = {
  var names = List<Text>()
  for part<F> in A {
    if F.source is :query { names.extend(F.field_names) }
  }

  names
}

// A record's fields, as they're declared. One that hides them has none, unless it has a line below.
pub trait Named { const field_names: List<Text> = [] }

every record of Named is Named {
  field_names = {
    var names = List<Text>()
    for part in Self { names.push(part.name) }
    names
  }
}

every other type is Named {}

pub owned.Wanted<most> is Named { field_names = ["after", "limit"] }
