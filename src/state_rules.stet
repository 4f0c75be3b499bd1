// The rules that every change to the tables has to keep. `rules` has the one that they share, and
// calls a function for each table. A rule that ties two together is with the one whose changes it
// looks at.
//
// An honest request can break a `guard_rule`, and gets 409 with its message. No request may break a
// `keeps_rule`, but that call only checks its rule as the server runs. It's the `proved require` of
// its `kept_` result that has the rule proved of every route, including any that's added later. The
// two can't be one line, since nothing in a `proved require` runs. Nor will the rule's own Bool do,
// since only its `kept_` twin lets off the tests that break the rule on purpose.
part of state

pub State is saved_state.Stored {
  keeps_members = true
  keeps_files = true

  // This runs after every change, whichever route made it. If a rule is broken, nothing is saved.
  fn rules(before: State, after: State, edit tx: Tx) {
    // A new table won't compile until it's listed here.
    State { sites, walls, corrections, entries, pictures, people: _, removed_walls: _ } = after

    // A row's owner decides who can read it.
    true_owners = sites.all_changes(before.sites, (site, _, row) => is_owned_by(row, site))
      and walls.all_changes(before.walls, (key, _, row) => is_owned_by(row, key.0))
      and corrections.all_changes(before.corrections, (key, _, row) => is_owned_by(row, key.0))
      and entries.all_changes(before.entries, (key, _, row) => is_owned_by(row, key.0))
      and pictures.all_changes(before.pictures, (key, _, row) => is_owned_by(row, key.0))
    kept_true_owners =
      tx.keeps_rule("a row belongs to the site that it's stored under", true_owners)
    proved require kept_true_owners

    // Their proofs are passed on to the routes only while this function has a `proved require` too.
    guard_sites(before, after, edit tx)
    guard_people(before, after, edit tx)
    guard_walls(before, after, edit tx)
    guard_corrections(before, after, edit tx)
    guard_entries(before, after, edit tx)
    guard_pictures(before, after, edit tx)
  }
}

fn is_owned_by<T>(row: Private<T>?, site: Str) -> Bool {
  if row is some(stored) { stored.owner == site } else { true }
}

fn guard_sites(before: State, after: State, edit tx: Tx) {
  fixed = after.sites.all_old_rows(before.sites, _ => false)
  kept_fixed = tx.keeps_rule("a site is never changed or removed", fixed)
  proved require kept_fixed

  few = after.sites.count_by(it => it.started_by, tx.user_id) <= max_sites_started
  tx.guard_rule("a member's sites are limited", few, message: "You have started too many sites.")
}

fn guard_people(before: State, after: State, edit tx: Tx) {
  by_manager = after.people.all_changes(before.people, ((site, member), _, person) => {
    is_starting_or_leaving = member == tx.user_id and (person is none or not before.sites.has(site))
    is_starting_or_leaving or before.role(site, tx.user_id) == :manager
  })

  kept_by_manager = tx.keeps_rule("only a manager chooses a site's people", by_manager)
  proved require kept_by_manager

  has_manager = after.people.all_changes(before.people, ((site, _), _, _) => {
    after.people.count_by(it => it.managed_site, site) > 0
  })

  tx.guard_rule("a site has a manager", has_manager, message: "A site needs a manager.")

  few = after.people.all_changes(before.people, ((site, _), _, _) => {
    after.people.count_under(site) <= max_people
  })

  tx.guard_rule("a site's people are limited", few, message: "This site has too many people.")
}

// Whether the rule holds of each wall that was changed, apart from those that were added or
// removed. It's given the wall's key, and the wall before and after.
fn all_corrected_walls(
  before: State,
  after: State,
  rule: fn((Text, Text), Wall, Wall) -> Bool,
) -> Bool {
  after.walls.all_changes(before.walls, (key, old_row, new_row) => {
    was = old_row?.read(private_rows.read_as(key.0)) else return true
    wall = new_row?.read(private_rows.read_as(key.0)) else return true
    rule(key, was, wall)
  })
}

fn has_same_shape(was: Wall, wall: Wall) -> Bool {
  (wall.width, wall.height, wall.layers.size) == (was.width, was.height, was.layers.size)
    and every index, layer in was.layers { wall.layers[index].name == layer.name }
}

fn needs_as_much(was: Wall, wall: Wall) -> Bool {
  every index, layer in was.layers {
    wall.layers.get(index) is some(now)
      and (now.required or not layer.required)
      and (now.inspected or not layer.inspected)
  }
}

fn State.builds(self, site: Str, member: Str) -> Bool {
  @role(site, member) is some(:manager | :crew)
}

fn guard_walls(before: State, after: State, edit tx: Tx) {
  by_crew =
    after.walls.all_changes(before.walls, ((site, _), _, _) => before.builds(site, tx.user_id))
  kept_by_crew = tx.keeps_rule("only crew and managers add or correct walls", by_crew)
  proved require kept_by_crew

  // Its history refers to its layers by position.
  same_shape = all_corrected_walls(before, after, (_, was, wall) => has_same_shape(was, wall))
  kept_same_shape =
    tx.keeps_rule("a wall keeps its size, and its layers' names and order", same_shape)
  proved require kept_same_shape

  // Easing a layer takes it out of the site's gaps, and lets it be covered with no waiver.
  eased_by_manager = all_corrected_walls(before, after, ((site, _), was, wall) => {
    needs_as_much(was, wall) or before.role(site, tx.user_id) == :manager
  })

  kept_eased_by_manager =
    tx.keeps_rule("only a manager stops a layer being required or inspected", eased_by_manager)
  proved require kept_eased_by_manager

  recorded = all_corrected_walls(before, after, ((site, id), was, wall) => {
    stored = after.corrections.get((site, id, before.corrections.count_under((site, id)) + 1))
    record = stored?.read(private_rows.read_as(site)) else return false
    record.before == was
      and record.after == wall
      and record.by == before.name_on(site, tx.user_id)
      and record.recorded_at == tx.now
  })

  kept_recorded = tx.keeps_rule("a wall's next correction says who changed it, and how", recorded)
  proved require kept_recorded

  // Removing a wall takes it out of the site's gaps.
  removed_by_manager = after.walls.all_changes(before.walls, ((site, _), _, wall) => {
    wall is not none or before.role(site, tx.user_id) == :manager
  })

  kept_removed_by_manager = tx.keeps_rule("only a manager removes a wall", removed_by_manager)
  proved require kept_removed_by_manager

  used_walls_stay = after.walls.all_changes(before.walls, (key, _, wall) => {
    wall is not none or after.entries.count_under(key) == 0
  })

  kept_used_walls_stay =
    tx.keeps_rule("a wall is never removed once it has a history", used_walls_stay)
  proved require kept_used_walls_stay

  few = after.walls.all_changes(before.walls, ((site, _), _, _) => {
    after.walls.count_under(site) <= max_walls
  })

  tx.guard_rule("a site's walls are limited", few, message: "This site has too many walls.")
}

// What a correction has to say is among the rules for walls.
fn guard_corrections(before: State, after: State, edit tx: Tx) {
  real = after.corrections.all_changes(before.corrections, ((site, id, number), _, row) => {
    if row is none { return true }
    was = before.walls.get((site, id)) else return false
    wall = after.walls.get((site, id)) else return false
    wall != was and number == before.corrections.count_under((site, id)) + 1
  })

  kept_real = tx.keeps_rule("a correction is saved only as its wall changes", real)
  proved require kept_real

  fixed = after.corrections.all_changes(before.corrections, ((site, id, _), old_row, _) => {
    old_row is none or not after.walls.has((site, id))
  })

  kept_fixed = tx.keeps_rule("a correction is never changed or lost while its wall exists", fixed)
  proved require kept_fixed
}

fn State.may_add(self, site: Str, member: Str, event: Event) -> Bool {
  match event {
    :pictured(_) | :reworked(_) | :covered(_) | :reopened(_) => @builds(site, member)
    :rejected(_) => @role(site, member) is some(:manager | :crew | :inspector)
    :signed_off(_) => @role(site, member) == :inspector
  }
}

fn guard_entries(before: State, after: State, edit tx: Tx) {
  fixed = after.entries.all_old_rows(before.entries, _ => false)
  kept_fixed = tx.keeps_rule("an entry is never changed or removed", fixed)
  proved require kept_fixed

  by_role = after.entries.all_changes(before.entries, ((site, _, _), _, stored) => {
    entry = stored?.read(private_rows.read_as(site)) else return false
    before.may_add(site, tx.user_id, entry.event)
  })

  kept_by_role = tx.keeps_rule("each role adds only its own kinds of entry", by_role)
  proved require kept_by_role

  waived_by_manager = after.entries.all_changes(before.entries, ((site, _, _), _, stored) => {
    entry = stored?.read(private_rows.read_as(site)) else return true
    :covered(cover) = entry.event else return true
    cover.waiver is none or before.role(site, tx.user_id) == :manager
  })

  kept_waived_by_manager =
    tx.keeps_rule("only a manager waives pictures or sign-offs", waived_by_manager)
  proved require kept_waived_by_manager

  // Its number settles ties, and finds its file.
  in_place = after.entries.all_changes(before.entries, (key, _, stored) => {
    (site, wall, number) = key
    entry = stored?.read(private_rows.read_as(site)) else return true
    after.walls.has((site, wall))
      and entry.number == number
      and number > before.entries.count_under((site, wall))
      and number <= after.entries.count_under((site, wall))
      and (entry.event is not :pictured(_) or after.pictures.has(key))
  })

  kept_in_place =
    tx.keeps_rule("an entry is the next on its wall, and a picture has its file", in_place)
  proved require kept_in_place

  // This is proved but isn't checked again here, which would double the work of a cover.
  if not tx.skips_proof {
    proved require every key: (Text, Text, Int) {
      (site, wall, number) = key
      if after.saved_entry(site, wall, number) is some(entry) and before.entries.row(key) is none {
        before.admits(site, wall, entry)
      }
    }
  }

  few = after.entries.all_changes(before.entries, ((site, wall, _), _, _) => {
    after.entries.count_under((site, wall)) <= max_entries
  })

  tx.guard_rule("a wall's history is limited", few, message: "This wall's history is full.")
}

// That every picture's entry has a row here is among the rules for entries.
fn guard_pictures(before: State, after: State, edit tx: Tx) {
  fixed = after.pictures.all_changes(before.pictures, (key, _, _) => {
    stored = after.entries.get(key) else return false
    entry = stored.read(private_rows.read_as(key.0)) else return false
    entry.event is :pictured(_) and not before.entries.has(key)
  })

  kept_fixed = tx.keeps_rule("a picture is saved with its entry, and never changed", fixed)
  proved require kept_fixed
}
