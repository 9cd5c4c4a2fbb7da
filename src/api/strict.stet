// Refuses a write that comes with something that its route would ignore, since that may have been
// meant to ask for a dry run. The library only does that for the names in a body that it reads.
import error
import url
import server/http

// No DELETE takes a body. `bodiless` has the other routes that don't, as they were added.
pub data StrictWrites { bodiless: List<Text> }

pub StrictWrites is http.Order<Text> {
  fn answer(self, edit arrived: http.Arrived<Text>, steps: http.OrderSteps<Text>) -> http.Response {
    arrived.require_path()
    route = arrived.require_route()
    if route.writes {
      arrived.require_caller()
      check_write(arrived.request(), arrived.pattern(route), @bodiless)
    }

    arrived.run(steps, route)
  }
}

fn check_write(request: http.Request, pattern: Str, bodiless: [Text]) {
  query = url.parse_query(request.target().cut('?').1 else "")
  if pattern.starts_with("/problems/:id") {
    error.check(
      query.all(param => param.name is "dry_run" | "allow_gains"),
      "A change's query may only have dry_run and allow_gains.",
      code: "unknown_name",
    )
  } else {
    error.check(query.is_empty(), "This takes no query, and has no dry run.", code: "unknown_name")
  }

  if request.method == "DELETE" or bodiless.has("{request.method} {pattern}") {
    error.check(not request.has_body(), "This takes no body.", code: "unread_body")
  }
}
