// What the saved rows say about a wall, for claims. None of this runs, so it can't show anyone a
// private row.
part of state

pub spec fn State.saved_wall(self, site: Str, id: Str) -> Wall? {
  @walls.row((site, id))?.read(private_rows.read_as(site))
}

pub spec fn State.saved_entry(self, site: Str, wall: Str, number: Int) -> Entry? {
  @entries.row((site, wall, number))?.read(private_rows.read_as(site))
}

// Nothing differs but the wall and its corrections, which `State.rules` limit.
pub spec fn State.differs_only_in_wall(self, before: State, site: Str, id: Str) -> Bool {
  identical(self, State { ..before, walls: @walls, corrections: @corrections })
    and @walls.differs_only_at(before.walls, (site, id))
    and every key: (Text, Text, Int) {
      (key.0 == site and key.1 == id)
        or identical(@corrections.row(key), before.corrections.row(key))
    }
}

// The list has all of the wall's saved entries and no others, in the order that they happened.
pub spec fn State.has_history(self, site: Str, wall: Str, history: [Entry]) -> Bool {
  opaque
  is_in_order(history)
    and history.size == @entries.count_in(:under((site, wall)))
    and every entry in history {
      any number: Int { identical(@saved_entry(site, wall, number), some(entry)) }
    }
    and every number: Int {
      if @saved_entry(site, wall, number) is some(saved) {
        any entry in history { identical(entry, saved) }
      }
    }
}

// An entry that's dated on arrival follows all that the wall has. A rejection or a sign-off is
// always dated that way.
//
// A change may add just one entry to a wall, or it could save a cover that overlooks its own
// rework.
pub spec fn State.admits(self, site: Str, wall_id: Str, entry: Entry) -> Bool {
  wall = @saved_wall(site, wall_id) else return false
  any history: List<Entry> {
    @has_history(site, wall_id, history)
      and entry.number == history.size + 1
      and is_admissible(wall, history, entry)
      and (entry.event is not (:rejected(_) | :signed_off(_)) or is_dated_on_arrival(entry))
      and (not is_dated_on_arrival(entry) or every past in history { past.at < entry.at })
  }
}

// The harm to rule out is a spot that's hidden, with nobody's waiver, when no saved picture shows
// its latest work. The picture was taken by the cover's time, and no rework follows it, whenever
// that's dated. Nor has it been rejected there. So the spot was ready both then and on arrival.
// This goes by the saved rows alone.
pub proof fn covered_work_was_photographed(
  state: State,
  site: Str,
  wall: Str,
  entry: Entry,
  layer: Int,
  spot: Spot,
) {
  require state.admits(site, wall, entry)
  require entry.event is :covered(cover) and cover.waiver is none and layer < cover.depth
  require state.saved_wall(site, wall) is some(drawing)
    and drawing.layers.get(layer)?.required == true
  require entry.area.has(spot)
  claim any number: Int {
    state.saved_entry(site, wall, number) is some(picture)
      and shows(picture, layer, spot)
      and picture.at <= entry.at
      and every other: Int {
        if state.saved_entry(site, wall, other) is some(work) and reworks(work, layer, spot) {
          not is_before(picture, work)
        }
      }
      and every other: Int {
        if state.saved_entry(site, wall, other) is some(later) {
          not rejects(later, picture.number, spot)
        }
      }
  }
}

// The harm to rule out is inspected work that's hidden, with nobody's waiver, though no inspector
// had passed it by then, or the picture that they passed has been rejected or outdated.
pub proof fn covered_work_was_signed_off(
  state: State,
  site: Str,
  wall: Str,
  entry: Entry,
  layer: Int,
  spot: Spot,
) {
  require state.admits(site, wall, entry)
  require entry.event is :covered(cover) and cover.waiver is none and layer < cover.depth
  require state.saved_wall(site, wall) is some(drawing)
    and drawing.layers.get(layer)?.inspected == true
  require entry.area.has(spot)
  claim any number: Int {
    state.saved_entry(site, wall, number) is some(picture)
      and shows(picture, layer, spot)
      and any signed: Int {
        state.saved_entry(site, wall, signed) is some(signoff)
          and vouches(signoff, picture.number, layer, spot)
          and signoff.at <= entry.at
      }
      and every other: Int {
        if state.saved_entry(site, wall, other) is some(later) {
          not rejects(later, picture.number, spot)
            and not (reworks(later, layer, spot) and is_before(picture, later))
        }
      }
  }
}

// An inspector can't have seen a picture that arrives after their sign-off, however it's dated.
pub proof fn signoff_vouches_for_no_later_picture(
  state: State,
  site: Str,
  wall: Str,
  entry: Entry,
  picture: Int,
  layer: Int,
  spot: Spot,
) {
  require state.admits(site, wall, entry)
  claim if vouches(entry, picture, layer, spot) { picture < entry.number }
}
