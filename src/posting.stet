// The steps that every route takes to add an entry, apart from an upload.
import error
import server/http { Created, Reply, Request, Response, SignedIn }
import server/marks
import server/saved_state { Tx }
import ./access { Action, Viewer }
import ./drawing { Wall }
import ./history { Entry }
import ./replies { entry_reply }
import ./retries { write_to_site }
import ./state { State }

// The role and the wall are checked first, so `record` can't tell an outsider anything about them.
pub fn post_entry(
  caller: SignedIn<Text>,
  request: Request,
  site: Str,
  wall: Str,
  action: Action,
  record: pure fn(edit State, Tx, Viewer, Wall) -> Entry fails error.Error allowing marks.InTx,
) -> Response {
  write_to_site(request, caller, site, (state, tx) => {
    viewer = access.enter_to_write(state, tx, site, action)
    drawing = viewer.wall(state, wall)
    entry = record(edit state, tx, viewer, drawing)
    Created(entry_reply(site, wall, drawing, entry)).respond()
  })
}
