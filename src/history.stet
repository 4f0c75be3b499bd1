// What has happened to a wall, and what that means for one spot of one layer. A history is a list
// of entries in the order that they happened.
import ./geometry { Rect, Spot }
import ./regions { Mark, is_on }

// The last places in a wall's history are kept for reworks and rejections, since refusing one of
// those would leave bad pictures counting.
const max_ordinary_entries = 2_000
pub const max_entries = 2_200

pub type Note = Text where 1 <= it.size <= 1_000, not it.is_blank()

// Hides the `depth` layers at the back. `waiver` is a manager's reason for going without pictures
// or sign-offs.
pub data Cover { depth: Size, waiver: Note? = none }

// Stops one picture from counting. `picture` is its number, and `layer` is the one that it shows.
pub data Rejection { picture: Int, layer: Size, reason: Note }

// Vouches for the pictures of these layers whose numbers are up to `seen`.
pub data Signoff { layers: List<Size>, seen: Int }

// A reopening exposes the layer that it names, and all those in front of it.
pub type Event =
  | pictured(Size)
  | reworked(List<Size>)
  | covered(Cover)
  | reopened(Size)
  | rejected(Rejection)
  | signed_off(Signoff)

// Work changes the wall itself. The other events only show it, or judge its pictures.
pub fn Event.is_work(self) -> Bool { self is :reworked(_) | :covered(_) | :reopened(_) }

// `number` counts a wall's entries as they arrive. `at` is when the picture was taken or the work
// was done, which may be long before `recorded_at`.
pub data Entry {
  number: Int,
  area: Rect,
  event: Event,
  at: Moment,
  recorded_at: Moment,
  by: Text,
  note: Note? = none,
}

// A full history can't record even a rework, so it may have fallen behind the real wall.
pub fn is_full(history: [Entry]) -> Bool { history.size >= max_entries }

pub fn has_room_for(history: [Entry], event: Event) -> Bool {
  if event is :reworked(_) | :rejected(_) {
    not is_full(history)
  } else {
    history.size < max_ordinary_entries
  }
}

// Entries with the same time count in the order that they arrived.
pub spec fn is_before(first: Entry, second: Entry) -> Bool {
  first.at < second.at or (first.at == second.at and first.number < second.number)
}

// Puts an entry that was sent late where it happened.
pub fn in_order(entries: [Entry]) -> List<Entry> {
  claim is_permutation(result, entries) and is_in_order(result)

  entries.sorted_by(entry => (entry.at, entry.number))
}

pub spec fn is_in_order(history: [Entry]) -> Bool {
  every later in 0..history.size {
    every earlier in 0..later { not is_before(history[later], history[earlier]) }
  }
}

// The time for a new entry. If the clock has been set back, that still follows all that's happened.
pub fn time_after(history: [Entry], now: Moment) -> Moment {
  claim result >= now and every entry in history { entry.at < result }
  claim result == now or any entry in history { result.micros() == entry.at.micros() + 1 }

  latest = history.map(entry => entry.at).max() else return now
  max(now, shifted(latest, 1))
}

// Work counts at the time that the crew gave, if that's in the past. Otherwise it's dated on
// arrival.
pub fn time_of_work(history: [Entry], stated: Moment?, now: Moment) -> Moment {
  if stated is some(at) and at < now { at } else { time_after(history, now) }
}

// The time for a picture whose upload began when the wall had `entries_at_start` entries. It can't
// show work that was dated on its arrival after that, even if the clock says so.
pub fn time_of_picture(history: [Entry], taken_at: Moment, entries_at_start: Int) -> Moment {
  claim result <= taken_at and every entry in history {
    if is_work_since(entry, entries_at_start) { result < entry.at }
  }

  claim result == taken_at or any entry in history {
    is_work_since(entry, entries_at_start) and result.micros() == entry.at.micros() - 1
  }

  var at = taken_at
  for entry in history {
    is_backdated = entry.at < entry.recorded_at
    if not entry.event.is_work() or entry.number <= entries_at_start or is_backdated { continue }
    at = min(at, shifted(entry.at, -1))
  }

  at
}

pub spec fn is_dated_on_arrival(entry: Entry) -> Bool {
  entry.event is not :pictured(_) and entry.at >= entry.recorded_at
}

pub spec fn is_work_since(entry: Entry, entries_at_start: Int) -> Bool {
  entry.event is :reworked(_) | :covered(_) | :reopened(_)
    and entry.number > entries_at_start
    and is_dated_on_arrival(entry)
}

// Adding a Duration would stop at the end of a Moment's range, and so might not move it at all.
fn shifted(at: Moment, micros: Int) -> Moment {
  Moment.checked_from_micros(at.micros() + micros) else panic("the clock is 18,000 years out")
}

pub spec fn shows(entry: Entry, layer: Int, spot: Spot) -> Bool {
  entry.event is :pictured(shown) and shown == layer and entry.area.has(spot)
}

pub spec fn reworks(entry: Entry, layer: Int, spot: Spot) -> Bool {
  entry.event is :reworked(layers) and any each in layers { each == layer } and entry.area.has(spot)
}

pub spec fn rejects(entry: Entry, picture: Int, spot: Spot) -> Bool {
  entry.event is :rejected(rejection) and rejection.picture == picture and entry.area.has(spot)
}

// A rejection holds whatever its time.
pub spec fn is_rejected(history: [Entry], picture: Int, spot: Spot) -> Bool {
  any entry in history { rejects(entry, picture, spot) }
}

// The entry at `index` is a picture of the spot, which hasn't been reworked since. Nor has the
// picture been rejected there.
pub spec fn is_current(history: [Entry], index: Int, layer: Int, spot: Spot) -> Bool {
  0 <= index < history.size
    and shows(history[index], layer, spot)
    and every later in index + 1..history.size { not reworks(history[later], layer, spot) }
    and not is_rejected(history, history[index].number, spot)
}

pub spec fn is_documented(history: [Entry], layer: Int, spot: Spot) -> Bool {
  any index in 0..history.size { is_current(history, index, layer, spot) }
}

// The spot has a current picture among those whose numbers are at most `up_to`.
pub spec fn is_documented_up_to(history: [Entry], layer: Int, spot: Spot, up_to: Int) -> Bool {
  any index in 0..history.size {
    is_current(history, index, layer, spot) and history[index].number <= up_to
  }
}

pub spec fn is_hidden(history: [Entry], layer: Int, spot: Spot) -> Bool {
  last = history.last() else return false
  if last.area.has(spot) {
    if last.event is :covered(cover) and layer < cover.depth { return true }
    if last.event is :reopened(deepest) and layer >= deepest { return false }
  }

  is_hidden(history[..history.size - 1], layer, spot)
}

// Only a picture documents a spot. Apart from a rejection, only a rework of that very spot undoes
// it.
pub proof fn effect_of_last_entry(history: [Entry], layer: Int, spot: Spot) {
  require history.size > 0, history[history.size - 1].event is not :rejected(_)

  spec (before, last) = (history[..history.size - 1], history[history.size - 1])
  claim is_documented(history, layer, spot)
    == ((shows(last, layer, spot) and not is_rejected(before, last.number, spot))
      or (is_documented(before, layer, spot) and not reworks(last, layer, spot)))
}

// The harm to rule out is a spot that passes on a rejected picture, or on one of work that has
// since been changed. This says so by the entries' times and numbers, where `is_documented` goes by
// their places in a list.
pub proof fn evidence_is_never_stale(entries: [Entry], layer: Int, spot: Spot) {
  claim if is_documented(in_order(entries), layer, spot) {
    any picture in entries {
      shows(picture, layer, spot)
        and not is_rejected(entries, picture.number, spot)
        and every work in entries {
          if reworks(work, layer, spot) { not is_before(picture, work) }
        }
    }
  }
}

// The opposite harm is a crew that's sent back for a picture that it has already taken.
pub proof fn fresh_evidence_counts(entries: [Entry], picture: Entry, layer: Int, spot: Spot) {
  require any entry in entries { identical(entry, picture) }
  require shows(picture, layer, spot), not is_rejected(entries, picture.number, spot)
  require every work in entries {
    if reworks(work, layer, spot) { is_before(work, picture) }
  }

  claim is_documented(in_order(entries), layer, spot)
}

// Unless their times are equal, it makes no difference whether a picture or a rework arrived first.
pub proof fn reworks_go_by_time(history: [Entry], index: Size, layer: Int, spot: Spot) {
  require is_in_order(history), index < history.size, shows(history[index], layer, spot)

  spec taken_at = history[index].at
  claim if any work in history { reworks(work, layer, spot) and work.at > taken_at } {
    not is_current(history, index, layer, spot)
  }

  claim if not is_current(history, index, layer, spot) {
    is_rejected(history, history[index].number, spot) or any work in history {
      reworks(work, layer, spot) and not is_before(work, history[index])
    }
  }
}

// A rejection stops its own picture from counting in its own area, and changes nothing else.
pub proof fn effect_of_rejection(
  history: [Entry],
  added: Entry,
  index: Size,
  layer: Int,
  spot: Spot,
) {
  require index < history.size, added.event is :rejected(_)
  claim is_current(history + [added], index, layer, spot)
    == (is_current(history, index, layer, spot) and not rejects(added, history[index].number, spot))
}

// Where each picture has been rejected, by its number.
fn rejected_areas(history: [Entry]) -> Map<Int, List<Rect>> {
  claim every picture: Int {
    every spot: Spot {
      is_rejected(history, picture, spot)
        == (result.get(picture) is some(areas) and any area in areas { area.has(spot) })
    }
  }

  var rejected = Map<Int, List<Rect>>()
  for entry in history {
    if entry.event is :rejected(rejection) {
      rejected.get_or_insert(rejection.picture, []).push(entry.area)
    }
  }

  rejected
}

// Marks that are on where the layer has a current picture whose number is at most `up_to`.
pub fn picture_marks(history: [Entry], layer: Size, up_to: Int) -> List<Mark> {
  claim every spot: Spot {
    is_on(result, spot) == is_documented_up_to(history, layer, spot, up_to)
  }

  rejected = rejected_areas(history)
  var marks = List<Mark>()
  for at, entry in history {
    invariant every spot: Spot {
      is_on(marks, spot) == any index in 0..at {
        shows(history[index], layer, spot)
          and history[index].number <= up_to
          and not is_rejected(history, history[index].number, spot)
          and every later in index + 1..at { not reworks(history[later], layer, spot) }
      }
    }

    match entry.event {
      :pictured(shown) => if shown == layer and entry.number <= up_to {
        marks.push(Mark {
          area: entry.area,
          is_on: true,
          holes: rejected.get(entry.number) else [],
        })
      }
      :reworked(layers) => if layers.has(layer) {
        marks.push(Mark { area: entry.area, is_on: false })
      }
      :covered(_) | :reopened(_) | :rejected(_) | :signed_off(_) => {}
    }
  }

  marks
}

// Marks that are on where the layer is under cover.
pub fn cover_marks(history: [Entry], layer: Size) -> List<Mark> {
  claim every spot: Spot { is_on(result, spot) == is_hidden(history, layer, spot) }

  var marks = List<Mark>()
  for entry in history {
    match entry.event {
      :covered(cover) => if layer < cover.depth {
        marks.push(Mark { area: entry.area, is_on: true })
      }
      :reopened(deepest) => if layer >= deepest {
        marks.push(Mark { area: entry.area, is_on: false })
      }
      :pictured(_) | :reworked(_) | :rejected(_) | :signed_off(_) => {}
    }
  }

  marks
}
