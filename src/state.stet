// The stored data. Rows are kept in memory, and each change is synced to a log on disk before its
// response is sent.
part saved_history, state_rules

import server/attachments
import server/private_rows { Private }
import server/saved_state { Tx }
import server/store
import ./admission { is_admissible }
import ./approval { vouches }
import ./drawing { Name, Wall }
import ./geometry { Spot }
import ./history {
  Entry, Event, is_before, is_dated_on_arrival, is_in_order, max_entries, rejects, reworks, shows,
}

const max_sites_started = 100
const max_people = 1_000
const max_walls = 10_000

pub data Site { name: Name, started_by: Text }

data SiteIndexes { started_by: store.Index<Text> }

SiteIndexes is store.Indexes<Text, Private<Site>> {
  fn add_keys(edit self, _id: Text, site: Private<Site>) {
    @started_by.add(site.read_for_index(@started_by).started_by)
  }
}

pub type Role = manager | crew | inspector | owner

// A member's place on a site.
pub data Person { name: Text, role: Role }

data PersonIndexes { member: store.Index<Text>, managed_site: store.Index<Text> }

PersonIndexes is store.Indexes<(Text, Text), Person> {
  fn add_keys(edit self, key: (Text, Text), person: Person) {
    (site, member) = key
    @member.add(member)
    if person.role is :manager { @managed_site.add(site) }
  }
}

// The file of a picture, which is stored under the same key as its entry.
pub data Picture { file: attachments.File, media_type: Text }

// The record of a correction that changed a wall.
pub data SavedCorrection { by: Text, recorded_at: Moment, before: Wall, after: Wall }

pub data RemovedWallIndexes { due: store.Due }

pub RemovedWallIndexes is store.Indexes<(Text, Text), Moment> {
  fn add_keys(edit self, _wall: (Text, Text), due: Moment) { @due.add(due) }
}

// Every key begins with a site's id, which is also the owner of a `Private` row. Only access.stet
// and the rules can look inside one of those.
pub type State {
  pub sites: store.Table<Text, Private<Site>, store.InMemory, SiteIndexes> = store.Table(),
  people: store.Table<(Text, Text), Person, store.InMemory, PersonIndexes> = store.Table(),
  pub walls: store.Table<(Text, Text), Private<Wall>> = store.Table(),
  // by wall and number
  pub entries: store.Table<(Text, Text, Int), Private<Entry>> = store.Table(),
  pub pictures: store.Table<(Text, Text, Int), Private<Picture>> = store.Table(),
  // by wall, and numbered from 1 as they arrive
  pub corrections: store.Table<(Text, Text, Int), Private<SavedCorrection>> = store.Table(),
  // those that still have corrections, and when to discard the next batch
  pub removed_walls: store.Table<(Text, Text), Moment, store.InMemory, RemovedWallIndexes> =
    store.Table(),
}

pub State is store.Tables

pub const database = saved_state.Database<State>.new()

pub fn State.role(self, site: Str, member: Str) -> Role? {
  // The rules and the routes both call this, so only this claim would notice a mistake in it.
  claim result == @people.row((site, member))?.role

  @people.get((site, member))?.role
}

pub fn State.name_on(self, site: Str, member: Str) -> Text? {
  claim result == @people.row((site, member))?.name

  @people.get((site, member))?.name
}

pub fn State.people_of(self, site: private_rows.Reader) -> List<Person> {
  @people.all().under(site.owner).values()
}

// Returns a page of the ids of the member's sites.
pub fn State.sites_of(self, member: Str, cursor: Str, limit: Int) -> store.Page<Text> {
  @people.all_with_key(it => it.member, member).page<Text>(cursor, limit, ((site, _), _) => site)
}

pub fn State.put_person(edit self, site: Str, member: Str, take person: Person) {
  @people.put((site, member), person)
}

pub fn State.remove_person(edit self, site: Str, member: Str) { @people.remove((site, member)) }
