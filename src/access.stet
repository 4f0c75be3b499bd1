// Who may do what. Handlers look inside rows only through these functions, and don't test the
// caller themselves.
import error
import server/http { SignedIn }
import server/private_rows { Private, Reader }
import server/saved_state { Tx }
import ./drawing { Wall }
import ./history { Entry, Event, in_order }
import ./state { Person, Picture, Role, State }

// To `waive` is to cover an area that isn't ready, and to `ease` is to stop a layer being required
// or inspected.
pub type Action = look | record | reject | sign_off | waive | ease | manage

table may(role: Role, action: Action) -> Bool {
  :inspector | :reject or :sign_off => true
  _          | :sign_off            => false
  :manager   | _                    => true
  _          | :look                => true
  :crew      | :record or :reject   => true
  _          | _                    => false
}

// Someone who has been let into one site.
pub check Viewer { reader: Reader, pub readonly role: Role }

pub fn enter(state: State, caller: SignedIn<Text>, site: Str, action: Action) -> Viewer {
  claim if succeeds { state.role(result.reader.owner, caller.id) == result.role }
  claim if succeeds { result.reader.owner == site and may(result.role, action) }

  role = permitted_role(state, caller.id, site, action)
  Viewer { reader: private_rows.read_as(site), role }
}

// Use this inside a change. It goes by `tx.user_id`, as `State.rules` and their proofs do.
pub fn enter_to_write(state: State, tx: Tx, site: Str, action: Action) -> Viewer {
  claim if succeeds { state.role(result.reader.owner, tx.user_id) == result.role }
  claim if succeeds { result.reader.owner == site and may(result.role, action) }

  role = permitted_role(state, tx.user_id, site, action)
  Viewer { reader: private_rows.read_as(site), role }
}

pub fn is_on_site(state: State, caller: SignedIn<Text>, site: Str) -> Bool {
  state.role(site, caller.id) is not none
}

// A site that the member isn't on gets 404, as if it didn't exist.
fn permitted_role(state: State, member: Str, site: Str, action: Action) -> Role {
  claim succeeds == match state.role(site, member) {
    none => false
    some(:manager) => action is not :sign_off
    some(:crew) => action is :look | :record | :reject
    some(:inspector) => action is :look | :reject | :sign_off
    some(:owner) => action is :look
  }

  role = error.found(state.role(site, member))
  if not may(role, action) {
    fail error.forbidden("Your role on this site doesn't allow that.", code: "not_allowed")
  }

  role
}

// Only a manager may cover work without its pictures or sign-offs.
pub fn to_record(event: Event) -> Action {
  match event {
    :covered(cover) if cover.waiver is not none => :waive
    :pictured(_) | :reworked(_) | :covered(_) | :reopened(_) => :record
    :rejected(_) => :reject
    :signed_off(_) => :sign_off
  }
}

// Only a manager may drop a layer's need for pictures or sign-offs. That takes its gaps out of the
// site's, and lets it be covered without them, as a waiver does.
pub fn to_correct(wall: Wall, corrected: Wall) -> Action {
  require corrected.layers.size == wall.layers.size
  claim result is :record | :ease
  claim (result is :record) == every index, was in wall.layers {
    corrected.layers[index].required >= was.required
      and corrected.layers[index].inspected >= was.inspected
  }

  for index, was in wall.layers {
    layer = corrected.layers[index]
    if was.required and not layer.required { return :ease }
    if was.inspected and not layer.inspected { return :ease }
  }

  :record
}

// Anyone may leave a site, but only a manager may remove someone else.
pub fn to_remove(tx: Tx, member: Str?) -> Action {
  if member == tx.user_id { :look } else { :manage }
}

pub fn Viewer.site(self) -> Str { @reader.owner }

pub fn Viewer.people(self, state: State) -> List<Person> { state.people_of(@reader) }

// Looks inside a row that was found under this viewer's site.
pub fn Viewer.open<T: Copy>(self, stored: Private<T>) -> T {
  stored.read(@reader) else panic("a row's owner is the site that it's stored under")
}

pub fn Viewer.wall(self, state: State, id: Str) -> Wall {
  claim if succeeds { identical(state.saved_wall(@site(), id), some(result)) }

  @open(error.found(state.walls.get((@site(), id))))
}

pub fn Viewer.history(self, state: State, wall: Str) -> List<Entry> {
  claim state.has_history(@site(), wall, result)

  rows = state.entries.all().under((@site(), wall)).values()
  prove every stored in rows {
    any key: (Text, Text, Int) {
      key.0 == @site() and key.1 == wall and identical(state.entries.row(key), some(stored))
    }
  }

  prove every stored in rows {
    any number: Int {
      identical(state.entries.row((@site(), wall, number)), some(stored))
    }
  }

  entries = rows.map(stored => @open(stored))
  prove every entry in entries {
    any number: Int {
      identical(state.saved_entry(@site(), wall, number), some(entry))
    }
  }

  prove every number: Int {
    if state.saved_entry(@site(), wall, number) is some(saved) {
      any entry in entries { identical(entry, saved) }
    }
  }

  prove rows.size == state.entries.count_in(:under((@site(), wall)))
  in_order(entries)
}

pub fn Viewer.entry(self, state: State, wall: Str, number: Int) -> Entry? {
  claim identical(result, state.saved_entry(@site(), wall, number))

  @open(try state.entries.get((@site(), wall, number)))
}

pub fn Viewer.picture(self, state: State, wall: Str, number: Int) -> Picture {
  @open(error.found(state.pictures.get((@site(), wall, number))))
}
