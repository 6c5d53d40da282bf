// Refuses a query that would otherwise get another question's answer.
import error
import format
import url
import server/http

const names_in<T: http.Query>: List<Str> = format.names_of<T, http.InQuery>()

// The library ignores a parameter that isn't one of the fields of `T`, the route's query.
pub fn refuse_unknown<T: http.Query>(request: http.Request) {
  query = request.target().cut('?').1 else return
  for param in url.parse_query(query) {
    if not names_in<T>.has(param.name) {
      refusal = error.bad_request("This route has no such parameter.", code: "unknown_name")
      fail error.with_field(refusal, param.name)
    }
  }
}
