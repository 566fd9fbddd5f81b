// Adds the routes that read. Each refuses a query parameter that its handler doesn't take. The
// server library would ignore that parameter, and so answer a different question.
import error
import format
import json
import url
import server/db { Tx }
import server/http { Input }
import server/verbs { Caller, Route, Verbs }

// Use this in place of `router.query`. W is the handler's caller, and A has its inputs.
pub fn add_query<W: Caller<Text>, A: record of Input + HasParameters, R: http.Reply>(
  edit router: http.Router<Text>,
  route: Route<http.Reads, Text, Checked<W, A>, A, R>,
  handler: fn(W, edit Tx, ..A) -> R fails error.Error | json.Error,
) {
  from handler

  router.query<Checked<W, A>, Tx, A, R>(
    route,
    (checked, tx, ..inputs) => handler(checked.caller, edit tx, ..inputs),
  )
}

// The same for `router.read`.
pub fn add_read<W: Caller<Text>, A: record of Input + HasParameters, R: http.Reply>(
  edit router: http.Router<Text>,
  route: Route<http.Reads, Text, Checked<W, A>, A, R>,
  handler: fn(W, ..A) -> R fails error.Error | json.Error,
) {
  from handler

  router.read<Checked<W, A>, A, R>(route, (checked, ..inputs) => handler(checked.caller, ..inputs))
}

// ## Which parameters a handler takes

// They're the fields of its http.Query records. Its other inputs have none.
pub trait HasParameters { const parameters: List<Str> }

every http.Query is HasParameters {
  parameters = format.names_of<Self, http.InQuery>()
}

every other type is HasParameters {
  parameters = []
}

const parameters_of<A: record of Input + HasParameters>: List<Str> = {
  var names = List<Str>()
  for _<F> in A { names.extend(F.parameters) }
  names
}

// ## Refusing the others

// The caller W, whose query has only parameters that A takes. The check is a caller's so that it
// comes after a 401 or a 403, and before any input is read.
pub check Checked<W, A> { caller: W }

pub Checked<W: Caller<Text>, A: record of Input + HasParameters> is Caller<Text> {
  By = W.By
  Given = W.Given
  Tx = W.Tx
  checks = W.checks
  role = W.role
  never_refuses = W.never_refuses

  fn enter(by: W.By, request: http.Request) {
    W.enter(by, request)
    refuse_others(request.target(), parameters_of<A>)
  }

  fn admit(take by: W.By, given: W.Given, edit tx: W.Tx) -> Checked<W, A> {
    Checked { caller: W.admit(by, given, edit tx) }
  }
}

fn refuse_others(target: Str, taken: [Str]) {
  (_, query) = target.cut('?')
  for parameter in url.parse_query(query else return) {
    if not taken.has(parameter.name) {
      fail error.with_field(error.bad_request("this route doesn't take it"), parameter.name)
    }
  }
}
