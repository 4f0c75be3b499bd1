// The library answers a retry with its first reply, and doesn't run the change that checks a role.
// This keeps that reply from someone who has since left its site.
import error
import server/http { Request, Response, SignedIn }
import server/saved_state
import ./access
import ./state { database, State }

// Use this in place of `database.write`.
pub fn write_to_site(
  request: Request,
  caller: SignedIn<Text>,
  site: Str,
  change: saved_state.Edit<State, Response>,
) -> Response {
  withheld_if_left(request, caller, site, database.write(request, caller, change))
}

pub fn withheld_if_left(
  request: Request,
  caller: SignedIn<Text>,
  site: Str,
  take response: Response,
) -> Response {
  if not response.is_repeat or access.is_on_site(database.state(), caller, site) { return response }

  why = error.conflict("This was already done, on a site that you have left.", code: "already_done")
  http.coded_errors(request, why).header("x-already-done", "1")
}
