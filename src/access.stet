// Who may do what. Handlers look inside rows only through these functions, and don't test the
// caller themselves.
import error
import server/http { SignedIn }
import server/private_rows { Private, Reader }
import ./drawing { Wall }
import ./history { Entry, in_order }
import ./state { Person, Picture, Role, State }

pub type Action = look | record | waive | manage

table may(role: Role, action: Action) -> Bool {
  :manager | _       => true
  _        | :look   => true
  :crew    | :record => true
  _        | _       => false
}

// Someone who has been let into one site.
pub check Viewer { reader: Reader, pub readonly role: Role }

// A site that the caller isn't on gets 404, as if it didn't exist.
pub fn enter(state: State, caller: SignedIn<Text>, site: Str, action: Action) -> Viewer {
  claim if succeeds { state.role(result.reader.owner, caller.id) == result.role }
  claim if succeeds { result.reader.owner == site and may(result.role, action) }

  role = error.found(state.role(site, caller.id))
  if not may(role, action) {
    fail error.forbidden("Your role on this site doesn't allow that.", code: "not_allowed")
  }

  Viewer { reader: private_rows.read_as(site), role }
}

// Anyone may leave a site, but only a manager may remove someone else.
pub fn to_remove(caller: SignedIn<Text>, member: Str?) -> Action {
  if member == caller.id { :look } else { :manage }
}

pub fn Viewer.site(self) -> Str { @reader.owner }

pub fn Viewer.people(self, state: State) -> List<Person> { state.people_of(@reader) }

// Looks inside a row that was found under this viewer's site.
pub fn Viewer.open<T: Copy>(self, stored: Private<T>) -> T {
  stored.read(@reader) else panic("a row's owner is the site that it's stored under")
}

pub fn Viewer.wall(self, state: State, id: Str) -> Wall {
  @open(error.found(state.walls.get((@site(), id))))
}

pub fn Viewer.history(self, state: State, wall: Str) -> List<Entry> {
  in_order(state.entries.all().under((@site(), wall)).values().map(stored => @open(stored)))
}

pub fn Viewer.picture(self, state: State, wall: Str, number: Int) -> Picture {
  @open(error.found(state.pictures.get((@site(), wall, number))))
}
