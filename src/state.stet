// The stored data, and the rules that it follows. Rows are kept in memory, and each change is
// synced to a log on disk before its response is sent.
part saved_history

import server/attachments
import server/private_rows { Private }
import server/saved_state { Tx }
import server/store
import ./admission { is_admissible }
import ./approval { vouches }
import ./drawing { Name, Wall }
import ./geometry { Spot }
import ./history {
  Entry, Event, is_before, is_dated_on_arrival, is_in_order, max_entries_with_reworks, rejects,
  reworks, shows,
}

const max_sites_started = 100
const max_people = 1_000
const max_walls = 10_000

pub data Site { name: Name, started_by: Text }

data SiteIndexes { started_by: store.Index<Text> }

SiteIndexes is store.Indexes<Text, Private<Site>> {
  fn add_keys(edit self, _id: Text, site: Private<Site>) {
    @started_by.add(site.read_for_index(@started_by).started_by)
  }
}

pub type Role = manager | crew | inspector | owner

// A member's place on a site.
pub data Person { name: Text, role: Role }

data PersonIndexes { member: store.Index<Text>, managed_site: store.Index<Text> }

PersonIndexes is store.Indexes<(Text, Text), Person> {
  fn add_keys(edit self, key: (Text, Text), person: Person) {
    (site, member) = key
    @member.add(member)
    if person.role is :manager { @managed_site.add(site) }
  }
}

// The file of a picture, which is stored under the same key as its entry.
pub data Picture { file: attachments.File, media_type: Text }

// The record of a correction that changed a wall.
pub data SavedCorrection { by: Text, recorded_at: Moment, before: Wall, after: Wall }

pub data RemovedWallIndexes { due: store.Due }

pub RemovedWallIndexes is store.Indexes<(Text, Text), Moment> {
  fn add_keys(edit self, _wall: (Text, Text), due: Moment) { @due.add(due) }
}

// Every key begins with a site's id, which is also the owner of a `Private` row. Only access.stet
// and the rules can look inside one of those.
pub type State {
  pub sites: store.Table<Text, Private<Site>, store.InMemory, SiteIndexes> = store.Table(),
  people: store.Table<(Text, Text), Person, store.InMemory, PersonIndexes> = store.Table(),
  pub walls: store.Table<(Text, Text), Private<Wall>> = store.Table(),
  // by wall and number
  pub entries: store.Table<(Text, Text, Int), Private<Entry>> = store.Table(),
  pub pictures: store.Table<(Text, Text, Int), Private<Picture>> = store.Table(),
  // by wall, and numbered from 1 as they arrive
  pub corrections: store.Table<(Text, Text, Int), Private<SavedCorrection>> = store.Table(),
  // those that still have corrections, and when to discard the next batch
  pub removed_walls: store.Table<(Text, Text), Moment, store.InMemory, RemovedWallIndexes> =
    store.Table(),
}

pub State is store.Tables

pub const database = saved_state.Database<State>.new()

pub fn State.role(self, site: Str, member: Str) -> Role? {
  // The rules and the routes both call this, so only this claim would notice a mistake in it.
  claim result == @people.row((site, member))?.role

  @people.get((site, member))?.role
}

pub fn State.name_on(self, site: Str, member: Str) -> Text? {
  claim result == @people.row((site, member))?.name

  @people.get((site, member))?.name
}

fn State.builds(self, site: Str, member: Str) -> Bool {
  @role(site, member) is some(:manager | :crew)
}

fn State.may_add(self, site: Str, member: Str, event: Event) -> Bool {
  match event {
    :pictured(_) | :reworked(_) | :covered(_) | :reopened(_) => @builds(site, member)
    :rejected(_) => @role(site, member) is some(:manager | :crew | :inspector)
    :signed_off(_) => @role(site, member) == :inspector
  }
}

pub fn State.people_of(self, site: private_rows.Reader) -> List<Person> {
  @people.all().under(site.owner).values()
}

// Returns a page of the ids of the member's sites.
pub fn State.sites_of(self, member: Str, cursor: Str, limit: Int) -> store.Page<Text> {
  @people.all_with_key(it => it.member, member).page<Text>(cursor, limit, ((site, _), _) => site)
}

pub fn State.put_person(edit self, site: Str, member: Str, take person: Person) {
  @people.put((site, member), person)
}

pub fn State.remove_person(edit self, site: Str, member: Str) { @people.remove((site, member)) }

fn is_owned_by<T>(row: Private<T>?, site: Str) -> Bool {
  if row is some(stored) { stored.owner == site } else { true }
}

fn has_same_shape(was: Wall, wall: Wall) -> Bool {
  (wall.width, wall.height, wall.layers.size) == (was.width, was.height, was.layers.size)
    and every index, layer in was.layers { wall.layers[index].name == layer.name }
}

fn needs_as_much(was: Wall, wall: Wall) -> Bool {
  every index, layer in was.layers {
    wall.layers.get(index) is some(now)
      and (now.required or not layer.required)
      and (now.inspected or not layer.inspected)
  }
}

pub State is saved_state.Stored {
  keeps_members = true
  keeps_files = true

  // This runs after every change, whichever route made it. If a rule is broken, nothing is saved.
  // A rule with a message is one that a request can break, and it then gets 409. The others are
  // also proved of every route, including any that's added later.
  fn rules(before: State, after: State, edit tx: Tx) {
    // A new table won't compile until it's listed here.
    State { sites, people, walls, entries, pictures, corrections, removed_walls: _ } = after

    // A row's owner decides who can read it.
    true_owners = sites.all_changes(before.sites, (site, _, row) => is_owned_by(row, site))
      and walls.all_changes(before.walls, ((site, _), _, row) => is_owned_by(row, site))
      and entries.all_changes(before.entries, ((site, _, _), _, row) => is_owned_by(row, site))
      and pictures.all_changes(before.pictures, ((site, _, _), _, row) => is_owned_by(row, site))
      and corrections.all_changes(
        before.corrections,
        ((site, _, _), _, row) => is_owned_by(row, site),
      )
    kept_true_owners =
      tx.keeps_rule("a row belongs to the site that it's stored under", true_owners)
    proved require kept_true_owners

    sites_are_fixed = sites.all_old_rows(before.sites, _ => false)
    kept_sites_are_fixed = tx.keeps_rule("a site is never changed or removed", sites_are_fixed)
    proved require kept_sites_are_fixed

    by_manager = people.all_changes(before.people, ((site, member), _, person) => {
      is_starting_or_leaving =
        member == tx.user_id and (person is none or not before.sites.has(site))
      is_starting_or_leaving or before.role(site, tx.user_id) == :manager
    })

    kept_by_manager = tx.keeps_rule("only a manager chooses a site's people", by_manager)
    proved require kept_by_manager

    has_manager = people.all_changes(before.people, ((site, _), _, _) => {
      people.count_by(it => it.managed_site, site) > 0
    })

    tx.guard_rule("a site has a manager", has_manager, message: "A site needs a manager.")

    few_people = people.all_changes(before.people, ((site, _), _, _) => {
      people.count_under(site) <= max_people
    })

    tx.guard_rule(
      "a site's people are limited",
      few_people,
      message: "This site has too many people.",
    )

    // Its history refers to its layers by position.
    shapes_are_fixed = walls.all_changes(before.walls, ((site, _), old_row, new_row) => {
      was = old_row?.read(private_rows.read_as(site)) else return true
      wall = new_row?.read(private_rows.read_as(site)) else return true
      has_same_shape(was, wall)
    })

    kept_shapes_are_fixed =
      tx.keeps_rule("a wall keeps its size, and its layers' names and order", shapes_are_fixed)
    proved require kept_shapes_are_fixed

    used_walls_stay = walls.all_changes(
      before.walls,
      (key, _, wall) => wall is not none or entries.count_under(key) == 0,
    )
    kept_used_walls_stay =
      tx.keeps_rule("a wall is never removed once it has a history", used_walls_stay)
    proved require kept_used_walls_stay

    walls_by_crew =
      walls.all_changes(before.walls, ((site, _), _, _) => before.builds(site, tx.user_id))
    kept_walls_by_crew = tx.keeps_rule("only crew and managers add or correct walls", walls_by_crew)
    proved require kept_walls_by_crew

    // Removing a wall takes it out of the site's gaps.
    removed_by_manager = walls.all_changes(before.walls, ((site, _), _, wall) => {
      wall is not none or before.role(site, tx.user_id) == :manager
    })

    kept_removed_by_manager = tx.keeps_rule("only a manager removes a wall", removed_by_manager)
    proved require kept_removed_by_manager

    // So does dropping what a layer needs, which also lets it be covered with no waiver.
    eased_by_manager = walls.all_changes(before.walls, ((site, _), old_row, new_row) => {
      was = old_row?.read(private_rows.read_as(site)) else return true
      wall = new_row?.read(private_rows.read_as(site)) else return true
      needs_as_much(was, wall) or before.role(site, tx.user_id) == :manager
    })

    kept_eased_by_manager =
      tx.keeps_rule("only a manager stops a layer being required or inspected", eased_by_manager)
    proved require kept_eased_by_manager

    changes_are_recorded = walls.all_changes(before.walls, ((site, id), old_row, new_row) => {
      was = old_row?.read(private_rows.read_as(site)) else return true
      wall = new_row?.read(private_rows.read_as(site)) else return true
      stored = corrections.get((site, id, before.corrections.count_under((site, id)) + 1))
      record = stored?.read(private_rows.read_as(site)) else return false
      record.before == was
        and record.after == wall
        and record.by == before.name_on(site, tx.user_id)
        and record.recorded_at == tx.now
    })

    kept_changes_are_recorded =
      tx.keeps_rule("a wall's next correction says who changed it, and how", changes_are_recorded)
    proved require kept_changes_are_recorded

    corrections_are_real = corrections.all_changes(before.corrections, (key, _, row) => {
      (site, id, number) = key
      if row is none { return true }
      was = before.walls.get((site, id)) else return false
      wall = walls.get((site, id)) else return false
      wall != was and number == before.corrections.count_under((site, id)) + 1
    })

    kept_corrections_are_real =
      tx.keeps_rule("a correction is saved only as its wall changes", corrections_are_real)
    proved require kept_corrections_are_real

    corrections_stay = corrections.all_changes(before.corrections, ((site, id, _), old_row, _) => {
      old_row is none or not walls.has((site, id))
    })

    kept_corrections_stay =
      tx.keeps_rule("a correction is never changed or lost while its wall exists", corrections_stay)
    proved require kept_corrections_stay

    few_walls =
      walls.all_changes(before.walls, ((site, _), _, _) => walls.count_under(site) <= max_walls)
    tx.guard_rule("a site's walls are limited", few_walls, message: "This site has too many walls.")

    entries_are_fixed = entries.all_old_rows(before.entries, _ => false)
    kept_entries_are_fixed =
      tx.keeps_rule("an entry is never changed or removed", entries_are_fixed)
    proved require kept_entries_are_fixed

    entries_by_role = entries.all_changes(before.entries, ((site, _, _), _, stored) => {
      entry = stored?.read(private_rows.read_as(site)) else return false
      before.may_add(site, tx.user_id, entry.event)
    })

    kept_entries_by_role =
      tx.keeps_rule("each role adds only its own kinds of entry", entries_by_role)
    proved require kept_entries_by_role

    waived_by_manager = entries.all_changes(before.entries, ((site, _, _), _, stored) => {
      entry = stored?.read(private_rows.read_as(site)) else return true
      :covered(cover) = entry.event else return true
      cover.waiver is none or before.role(site, tx.user_id) == :manager
    })

    kept_waived_by_manager = tx.keeps_rule("only a manager waives pictures", waived_by_manager)
    proved require kept_waived_by_manager

    // Its number settles ties, and finds its file.
    entries_in_place = entries.all_changes(before.entries, (key, _, stored) => {
      (site, wall, number) = key
      entry = stored?.read(private_rows.read_as(site)) else return true
      walls.has((site, wall))
        and entry.number == number
        and before.entries.count_under((site, wall)) < number <= entries.count_under((site, wall))
        and (entry.event is not :pictured(_) or pictures.has(key))
    })

    kept_entries_in_place = tx.keeps_rule(
      "an entry is the next on its wall, and a picture has its file",
      entries_in_place,
    )
    proved require kept_entries_in_place

    // This is proved but isn't checked again here, which would double the work of a cover.
    if not tx.skips_proof {
      proved require every key: (Text, Text, Int) {
        (site, wall, number) = key
        if after.saved_entry(site, wall, number) is some(entry)
            and before.entries.row(key) is none {
          before.admits(site, wall, entry)
        }
      }
    }

    few_entries = entries.all_changes(
      before.entries,
      ((site, wall, _), _, _) => entries.count_under((site, wall)) <= max_entries_with_reworks,
    )
    tx.guard_rule(
      "a wall's history is limited",
      few_entries,
      message: "This wall's history is full.",
    )

    pictures_are_fixed = pictures.all_changes(before.pictures, (key, _, _) => {
      stored = entries.get(key) else return false
      entry = stored.read(private_rows.read_as(key.0)) else return false
      entry.event is :pictured(_) and not before.entries.has(key)
    })

    kept_pictures_are_fixed =
      tx.keeps_rule("a picture is saved with its entry, and never changed", pictures_are_fixed)
    proved require kept_pictures_are_fixed

    few_sites = sites.count_by(it => it.started_by, tx.user_id) <= max_sites_started
    tx.guard_rule(
      "a member's sites are limited",
      few_sites,
      message: "You have started too many sites.",
    )
  }
}
