// Works out from a wall's history which parts of it are signed off.
import ./drawing { Layer }
import ./geometry { Rect, Spot, has_any_spot, times_in }
import ./history {
  Entry, in_order, is_before, is_current, is_documented_up_to, picture_marks, rejects, reworks,
  shows,
}
import ./regions { Division, cut_out, divide, keep_small, tidied }

pub spec fn vouches(entry: Entry, picture: Int, layer: Int, spot: Spot) -> Bool {
  entry.event is :signed_off(signoff)
    and picture <= signoff.seen
    and any each in signoff.layers { each == layer }
    and entry.area.has(spot)
}

// A picture that's vouched for at the spot is current there. With `until`, only the sign-offs that
// are dated no later than that count.
pub spec fn is_signed_off(history: [Entry], layer: Int, spot: Spot, until: Moment?) -> Bool {
  any index in 0..history.size {
    is_current(history, index, layer, spot) and any entry in history {
      vouches(entry, history[index].number, layer, spot) and entry.at <= (until else entry.at)
    }
  }
}

// The harm to rule out is a spot that passes as inspected on a picture that no inspector saw, or
// one that has since been rejected or outdated. The entries may be in any order.
pub proof fn signoff_is_never_stale(entries: [Entry], layer: Int, spot: Spot) {
  claim if is_signed_off(in_order(entries), layer, spot, none) {
    any picture in entries {
      shows(picture, layer, spot)
        and any signoff in entries { vouches(signoff, picture.number, layer, spot) }
        and every other in entries {
          not rejects(other, picture.number, spot)
            and not (reworks(other, layer, spot) and is_before(picture, other))
        }
    }
  }
}

// What one sign-off vouches for in a layer.
data Scope { area: Rect, seen: Int }

fn scope_of(entry: Entry, layer: Size, until: Moment?) -> Scope? {
  claim every picture: Int {
    every spot: Spot {
      (vouches(entry, picture, layer, spot) and entry.at <= (until else entry.at))
        == (result is some(scope) and scope.area.has(spot) and picture <= scope.seen)
    }
  }

  :signed_off(signoff) = entry.event else return none
  if not signoff.layers.has(layer) or entry.at > (until else entry.at) { return none }
  Scope { area: entry.area, seen: signoff.seen }
}

// The sign-offs that count, with the one that has seen the most at the end.
fn scopes_in(history: [Entry], layer: Size, until: Moment?) -> List<Scope> {
  claim every later in 0..result.size {
    every earlier in 0..later { result[earlier].seen <= result[later].seen }
  }

  claim every spot: Spot {
    is_signed_off(history, layer, spot, until) == any scope in result {
      scope.area.has(spot) and is_documented_up_to(history, layer, spot, scope.seen)
    }
  }

  history.filter_map(entry => scope_of(entry, layer, until)).sorted_by(scope => scope.seen)
}

// Divides a region into what's signed off, which is `on`, and the rest.
pub fn divide_by_signoffs(
  region: [Rect],
  history: [Entry],
  layer: Size,
  until: Moment? = none,
) -> Division {
  claim if succeeds {
    every spot: Spot {
      times_in(result.on, spot)
          == (if is_signed_off(history, layer, spot, until) { times_in(region, spot) } else { 0 })
        and times_in(result.on, spot) + times_in(result.off, spot) == times_in(region, spot)
    }
  }

  // Of a spot's sign-offs, the one that has seen the most vouches for all that the others do. So it
  // decides, and no spot has to be looked at twice.
  scopes = scopes_in(history, layer, until)
  var on = List<Rect>(), off = List<Rect>(), undecided = copy region
  var tidy_above = 64
  for at, scope in reverse scopes {
    invariant every spot: Spot {
      times_in(on, spot) + times_in(off, spot) + times_in(undecided, spot) == times_in(region, spot)
    }

    invariant every spot: Spot {
      every done in at..scopes.size {
        if scopes[done].area.has(spot) { times_in(undecided, spot) == 0 }
      }
    }

    invariant every spot: Spot {
      if is_signed_off(history, layer, spot, until) {
        times_in(off, spot) == 0
      } else {
        times_in(on, spot) == 0
      }
    }

    inside = tidied(cut_out(edit undecided, scope.area))
    if inside.is_empty() { continue }

    pictured = divide(inside, picture_marks(history, layer, up_to: scope.seen))
    on.extend(pictured.on)
    off.extend(pictured.off)
    keep_small(edit undecided, edit tidy_above, on.size + off.size)
  }

  Division { on, off: off + undecided }
}

pub spec fn is_fully_signed_off(history: [Entry], layer: Int, area: Rect, until: Moment?) -> Bool {
  every spot: Spot {
    if area.has(spot) { is_signed_off(history, layer, spot, until) }
  }
}

pub spec fn has_all_signoffs(
  history: [Entry],
  layers: [Layer],
  area: Rect,
  until: Moment?,
) -> Bool {
  every index, layer in layers {
    if layer.inspected { is_fully_signed_off(history, index, area, until) }
  }
}

// `beneath` is the layers that a cover would hide, from the back.
pub fn is_approved(history: [Entry], beneath: [Layer], area: Rect, until: Moment? = none) -> Bool {
  claim if succeeds { result == has_all_signoffs(history, beneath, area, until) }

  for index, layer in beneath {
    if layer.inspected and lacks_signoff(history, index, area, until) { return false }
  }

  true
}

fn lacks_signoff(history: [Entry], layer: Size, area: Rect, until: Moment?) -> Bool {
  claim if succeeds {
    result == not is_fully_signed_off(history, layer, area, until)
  }

  has_any_spot(divide_by_signoffs([area], history, layer, until).off)
}

// Whether any sign-off vouches for this picture at the spot, be it current there or not.
pub fn is_vouched_for(history: [Entry], picture: Int, layer: Size, spot: Spot) -> Bool {
  claim result == any entry in history { vouches(entry, picture, layer, spot) }

  history.any(entry => {
    :signed_off(signoff) = entry.event else return false
    picture <= signoff.seen and signoff.layers.has(layer) and entry.area.has(spot)
  })
}
