// Decides whether an entry may join a wall's history.
import ./approval { is_approved, is_fully_signed_off }
import ./drawing { Wall }
import ./evidence { has_gap, is_fully_photographed, is_fully_photographed_up_to, is_photographed }
import ./geometry { Rect, Spot, has_any_spot }
import ./history { Entry, Rejection, Signoff, cover_marks, has_room_for, is_hidden, reworks, shows }
import ./regions { divide }

pub type Refusal =
  | off_the_wall
  | off_the_picture
  | no_such_entry
  | out_of_order
  | not_ready
  | not_signed_off
  | under_cover
  | no_room

// A rework is never refused for being under cover. If a wire has been fished through a closed wall,
// the old picture is wrong, and the record has to be able to say so.
pub fn refusal(wall: Wall, history: [Entry], entry: Entry) -> Refusal? {
  require if entry.event is :covered(cover) { cover.depth <= wall.layers.size }
  claim if succeeds {
    (result == :off_the_wall) == not wall.face().contains(entry.area)
  }

  claim if succeeds and result != :off_the_wall {
    (result == :off_the_picture)
      == (entry.event is :rejected(rejection) and not is_in_picture(history, rejection, entry.area))
  }

  claim if succeeds and result != :off_the_wall {
    (result == :no_such_entry)
      == (entry.event is :signed_off(signoff) and not (0 <= signoff.seen <= history.size))
  }

  claim if succeeds and result != :off_the_wall {
    (result == :out_of_order)
      == (entry.event is :covered(cover) and any past in history {
        past.at > entry.at and is_beneath(past, cover.depth, entry.area)
      })
  }

  claim if succeeds and result is not some(:off_the_wall | :no_such_entry | :out_of_order) {
    (result == :not_ready) == match entry.event {
      :covered(cover) => cover.waiver is none and any layer in 0..cover.depth {
        wall.layers[layer].required and not is_fully_photographed(history, layer, entry.area)
      }
      :signed_off(signoff) => not has_seen_all(history, signoff, entry.area)
      else => false
    }
  }

  claim if succeeds and result is not some(:off_the_wall | :out_of_order | :not_ready) {
    (result == :not_signed_off)
      == (entry.event is :covered(cover) and cover.waiver is none and any layer in 0..cover.depth {
        wall.layers[layer].inspected
          and not is_fully_signed_off(history, layer, entry.area, entry.at)
      })
  }

  claim if succeeds and result != :off_the_wall {
    (result == :under_cover)
      == (entry.event is :pictured(layer)
        and not is_in_view(history.filter(past => past.at <= entry.at), layer, entry.area))
  }

  claim if succeeds and result is none | some(:no_room) {
    (result is none)
      == (history.size < if entry.event is :reworked(_) | :rejected(_) { 2_200 } else { 2_000 })
  }

  claim if entry.event is :reworked(_) | :rejected(_) { succeeds }
  claim if succeeds { (result is none) == is_admissible(wall, history, entry) }

  if not wall.face().contains(entry.area) { return :off_the_wall }
  match entry.event {
    :covered(cover) => {
      if history.any(past => past.at > entry.at and would_hide(cover.depth, entry.area, past)) {
        return :out_of_order
      }

      // No later picture or rework bears on this cover, so what's photographed now was at its time.
      if cover.waiver is none {
        beneath = wall.layers[..cover.depth]
        if not is_photographed(history, beneath, entry.area) { return :not_ready }
        if not is_approved(history, beneath, entry.area, until: entry.at) { return :not_signed_off }
      }
    }
    :pictured(layer) => {
      when_taken = history.filter(past => past.at <= entry.at)
      if has_cover(when_taken, layer, entry.area) { return :under_cover }
    }
    :rejected(rejection) => if not has_picture(history, rejection, entry.area) {
      return :off_the_picture
    }
    :signed_off(signoff) => {
      if signoff.seen < 0 or signoff.seen > history.size { return :no_such_entry }
      for layer in signoff.layers {
        if has_gap(history, layer, entry.area, up_to: signoff.seen) { return :not_ready }
      }
    }
    :reworked(_) | :reopened(_) => {}
  }

  if has_room_for(history, entry.event) { none } else { :no_room }
}

pub spec fn is_admissible(wall: Wall, history: [Entry], entry: Entry) -> Bool {
  opaque
  wall.face().contains(entry.area) and match entry.event {
    :reworked(_) => history.size < 2_200
    :rejected(rejection) => history.size < 2_200 and is_in_picture(history, rejection, entry.area)
    :signed_off(signoff) => history.size < 2_000
      and 0 <= signoff.seen <= history.size
      and has_seen_all(history, signoff, entry.area)
    :reopened(_) => history.size < 2_000
    :pictured(layer) => history.size < 2_000
      and is_in_view(history.filter(past => past.at <= entry.at), layer, entry.area)
    :covered(cover) => history.size < 2_000
      and every past in history {
        if is_beneath(past, cover.depth, entry.area) { past.at <= entry.at }
      }
      and every index, layer in wall.layers {
        if index < cover.depth and layer.required and cover.waiver is none {
          is_fully_photographed(history, index, entry.area)
        }
      }
      and every index, layer in wall.layers {
        if index < cover.depth and layer.inspected and cover.waiver is none {
          is_fully_signed_off(history, index, entry.area, entry.at)
        }
      }
  }
}

// The entry is a picture or a rework of some spot of the area, in the `depth` layers at the back.
pub spec fn is_beneath(entry: Entry, depth: Int, area: Rect) -> Bool {
  any layer in 0..depth {
    any spot: Spot {
      area.has(spot) and (shows(entry, layer, spot) or reworks(entry, layer, spot))
    }
  }
}

fn would_hide(depth: Size, area: Rect, entry: Entry) -> Bool {
  claim result == is_beneath(entry, depth, area)

  both = area.overlap(entry.area) else return false
  spec corner = Spot { x: both.x, y: both.y }
  prove if entry.event is :pictured(layer) { shows(entry, layer, corner) }

  match entry.event {
    :pictured(layer) => layer < depth
    :reworked(layers) => layers.any(layer => layer < depth)
    :covered(_) | :reopened(_) | :rejected(_) | :signed_off(_) => false
  }
}

pub spec fn is_in_view(history: [Entry], layer: Int, area: Rect) -> Bool {
  every spot: Spot {
    if area.has(spot) { not is_hidden(history, layer, spot) }
  }
}

fn has_cover(history: [Entry], layer: Size, area: Rect) -> Bool {
  claim if succeeds { result == not is_in_view(history, layer, area) }

  has_any_spot(divide([area], cover_marks(history, layer)).on)
}

// The rejection names one of the wall's pictures, which shows all of the area.
pub spec fn is_in_picture(history: [Entry], rejection: Rejection, area: Rect) -> Bool {
  any picture in history {
    picture.number == rejection.picture
      and picture.event == :pictured(rejection.layer)
      and picture.area.contains(area)
  }
}

fn has_picture(history: [Entry], rejection: Rejection, area: Rect) -> Bool {
  claim result == is_in_picture(history, rejection, area)

  history.any(past => {
    past.number == rejection.picture
      and past.event == :pictured(rejection.layer)
      and past.area.contains(area)
  })
}

// Each spot of the area has a current picture that the inspector has seen, in each of the layers.
pub spec fn has_seen_all(history: [Entry], signoff: Signoff, area: Rect) -> Bool {
  every layer in signoff.layers {
    is_fully_photographed_up_to(history, layer, area, signoff.seen)
  }
}
