// Reads a query as strictly as the library reads a JSON body. By itself it skips unknown fields.
import error
import format
import url
import server/http

// Reads the query, or fails with 400 if it has a field that T doesn't. That's tested first, so a
// misspelt field is named, and not the one that it leaves missing.
pub fn read_strictly<T: http.Query + http.Input>(request: http.Request, query: http.Later<T>) -> T {
  (_, sent) = request.target().cut('?')
  for field in url.parse_query(sent else "") {
    if not field_names<T>.has(field.name) {
      refusal = error.bad_request("isn't a known field", code: "unknown_name")
      fail error.with_field(refusal, field.name)
    }
  }

  query.read()
}

const field_names<T: http.Query>: List<Str> = format.names_of<T, http.InQuery>()
