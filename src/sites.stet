// The routes for building sites, and the people who work on them.
import error
import json { Json }
import server/http { Created, Reply, Request, Response, SignedIn }
import server/members { Member }
import server/private_rows { Private }
import server/saved_state { Tx }
import server/verbs { Verbs }
import ./access
import ./drawing { Name }
import ./paging { Wanted }
import ./retries { withheld_if_left, write_to_site }
import ./state { database, Person, Role, Site, State }

pub fn add_routes(edit router: http.Router<Text>) {
  router.write("POST /sites", create)
  router.read("GET /sites", list)
  router.read("GET /sites/:site/people", list_people)
  router.write("PUT /sites/:site/people/:name", put_person)
  router.write("DELETE /sites/:site/people/:name", remove_person)
}

data NewSite is Json { name: Name }
data SiteReply is Json { id: Text, name: Text, role: Role }

fn create(caller: SignedIn<Text>, request: Request, new: NewSite) -> Response {
  response = database.write(request, caller, (state, tx) => {
    id = tx.new_id()
    member = error.found(tx.members.get(tx.user_id))
    state.sites.insert(id, Private(id, Site { name: new.name, started_by: member.id }))
    state.put_person(id, member.id, Person { name: member.name, role: :manager })
    Created(SiteReply { id, name: new.name, role: :manager }).respond()
  })

  // Only the first reply says which site a retry started.
  started = json.decode<SiteReply>(response.bytes() else panic("a site's reply has a body"))
  withheld_if_left(request, caller, started.id, response)
}

data SitesReply is Json { sites: List<SiteReply>, next: Text? }

fn list(caller: SignedIn<Text>, request: Request, wanted: Wanted) -> SitesReply {
  database.read(request, state => {
    page = state.sites_of(caller.id, wanted.from, wanted.limit)
    sites = page.items.map(id => {
      viewer = access.enter(state, caller, id, :look)
      site = viewer.open(state.sites.get(id) else panic("a site is never removed"))
      SiteReply { id, name: site.name, role: viewer.role }
    })

    SitesReply { sites, next: page.next }
  })
}

data PersonReply is Json { name: Text, role: Role }
data PeopleReply is Json { people: List<PersonReply> }

fn list_people(caller: SignedIn<Text>, request: Request, site: Str) -> PeopleReply {
  database.read(request, state => {
    people = access.enter(state, caller, site, :look).people(state)
    PeopleReply {
      people: people.map(person => PersonReply { name: person.name, role: person.role }),
    }
  })
}

// An old account may be named by an email address, which anyone could have typed. That's no ground
// to let it onto a site, but a manager has to be able to reach everyone who's already there.
fn member_named(state: State, tx: Tx, site: Str, name: Str) -> Member? {
  member = try tx.members.any_by_name(name)
  if member.unconfirmed and state.role(site, member.id) is none { return none }
  member
}

data NewRole is Json { role: Role }

fn put_person(
  caller: SignedIn<Text>,
  request: Request,
  site: Str,
  name: Str,
  new: NewRole,
) -> Response {
  write_to_site(request, caller, site, (state, tx) => {
    viewer = access.enter_to_write(state, tx, site, :manage)
    member = error.found(member_named(state, tx, site, name))
    state.put_person(viewer.site(), member.id, Person { name: member.name, role: new.role })
    http.json_of(200, PersonReply { name: member.name, role: new.role })
  })
}

fn remove_person(caller: SignedIn<Text>, request: Request, site: Str, name: Str) -> Response {
  response = database.write(request, caller, (state, tx) => {
    found = member_named(state, tx, site, name)?.id
    viewer = access.enter_to_write(state, tx, site, access.to_remove(tx, found))
    member = error.found(found)
    _ = error.found(state.role(viewer.site(), member))
    state.remove_person(viewer.site(), member)
    http.empty(204)
  })

  // Leaving is safe to retry too.
  if database.members().any_by_name(name)?.id == caller.id { return response }
  withheld_if_left(request, caller, site, response)
}
