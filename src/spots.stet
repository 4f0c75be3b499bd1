// Works out from a wall's history what lies behind one spot.
import ./approval { is_vouched_for, vouches }
import ./geometry { Spot }
import ./history { Entry, is_current, is_rejected, rejects, reworks, shows }

// A picture of the spot, by its index in the history. It can be current here and outdated
// elsewhere. `rejected` is the first reason that was given for rejecting it here.
pub data Sighting { index: Size, is_current: Bool, is_signed_off: Bool, rejected: Text? }

spec fn Sighting.is_true_of(self, history: [Entry], layer: Int, spot: Spot) -> Bool {
  @index < history.size
    and shows(history[@index], layer, spot)
    and @is_current == is_current(history, @index, layer, spot)
    and @is_signed_off
      == (@is_current
        and any entry in history { vouches(entry, history[@index].number, layer, spot) })
    and is_first_reason(@rejected, history, history[@index].number, spot)
}

spec fn is_first_reason(reason: Text?, history: [Entry], picture: Int, spot: Spot) -> Bool {
  if reason is none { return not is_rejected(history, picture, spot) }
  any first in history {
    rejects(first, picture, spot)
      and first.event is :rejected(rejection)
      and reason == rejection.reason
      and every other in history {
        if rejects(other, picture, spot) { first.number <= other.number }
      }
  }
}

pub data Stratum { layer: Size, pictures: List<Sighting> }

// The list has every picture of this spot in this layer and no others, newest first.
pub spec fn lists_pictures(pictures: [Sighting], history: [Entry], layer: Int, spot: Spot) -> Bool {
  every picture in pictures { picture.is_true_of(history, layer, spot) }
    and every index, entry in history {
      if shows(entry, layer, spot) {
        any picture in pictures { picture.index == index }
      }
    }
    and every i in 1..pictures.size { pictures[i].index < pictures[i - 1].index }
}

// Returns every layer, from front to back.
pub fn behind(history: [Entry], layer_count: Size, spot: Spot) -> List<Stratum> {
  claim result.size == layer_count
  claim every depth, stratum in result {
    stratum.layer == layer_count - 1 - depth
      and lists_pictures(stratum.pictures, history, stratum.layer, spot)
  }

  var strata = List<Stratum>()
  for layer in reverse 0..layer_count {
    strata.push(Stratum { layer, pictures: pictures_of(history, layer, spot) })
  }

  strata
}

fn pictures_of(history: [Entry], layer: Size, spot: Spot) -> List<Sighting> {
  claim lists_pictures(result, history, layer, spot)

  // Each picture is looked up in these, so they're picked out once.
  inspections =
    history.filter(entry => entry.event is :rejected(_) | :signed_off(_) and entry.area.has(spot))

  var pictures = List<Sighting>(), is_reworked = false
  for index, entry in reverse history {
    invariant is_reworked
      == any later in index..history.size { reworks(history[later], layer, spot) }
    invariant every picture in pictures {
      index <= picture.index and picture.is_true_of(history, layer, spot)
    }

    if not entry.area.has(spot) { continue }
    match entry.event {
      :pictured(shown) => if shown == layer {
        rejected = first_reason(inspections, entry.number, spot)
        counts = not is_reworked and rejected is none
        is_signed_off = counts and is_vouched_for(inspections, entry.number, layer, spot)
        pictures.push(Sighting { index, is_current: counts, is_signed_off, rejected })
      }
      :reworked(layers) => if layers.has(layer) { is_reworked = true }
      :covered(_) | :reopened(_) | :rejected(_) | :signed_off(_) => {}
    }
  }

  pictures
}

fn first_reason(history: [Entry], picture: Int, spot: Spot) -> Text? {
  claim is_first_reason(result, history, picture, spot)

  var reason: Text? = none, first = 0
  for at, entry in history {
    invariant is_first_reason(reason, history[..at], picture, spot)
    invariant reason is none
      or any given in history[..at] { rejects(given, picture, spot) and given.number == first }
    invariant every given in history[..at] {
      if rejects(given, picture, spot) { first <= given.number }
    }

    :rejected(rejection) = entry.event else continue
    if rejection.picture != picture or not entry.area.has(spot) { continue }
    if reason is none or entry.number < first { (reason, first) = (rejection.reason, entry.number) }
  }

  reason
}
