// Reads the question in a request's query, and refuses one that would get another's answer.
import error
import format
import time { Timestamp }
import url
import server/http
import ./times { Period }

const default_period = 168h

const names_in<T: http.Query>: List<Str> = format.names_of<T, http.InQuery>()

// The library ignores a parameter that isn't one of the fields of `T`, the route's query.
pub fn refuse_unknown<T: http.Query>(request: http.Request) {
  query = request.target().cut('?').1 else return
  for param in url.parse_query(query) {
    if not names_in<T>.has(param.name) {
      refusal = error.bad_request("This route has no such parameter.", code: "unknown_name")
      fail error.with_field(refusal, param.name)
    }
  }
}

pub fn requested_period(wanted_from: Timestamp?, wanted_to: Timestamp?, now: Moment) -> Period {
  to = wanted_to.map(it => it.moment()) else now
  from = wanted_from.map(it => it.moment()) else to - default_period
  if from < Moment.epoch() or from.seconds() >= to.seconds() {
    fail error.bad_request(
      "A period starts in 1970 or later, and lasts at least a second.",
      code: "bad_period",
    )
  }

  Period { from: from.seconds(), to: to.seconds() }
}
