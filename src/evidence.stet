// Works out from a wall's history which parts of it have current pictures.
import ./drawing { Layer }
import ./geometry { Rect, Spot, area_of, times_in }
import ./history {
  Entry, cover_marks, is_documented, is_hidden, is_seen, picture_marks, seen_marks,
}
import ./regions { divide, tidied }

// One layer within an area. `missing_under_cover` is the part of `missing` that has to be reopened
// before it can be photographed.
pub data Survey {
  documented: List<Rect>,
  missing: List<Rect>,
  missing_under_cover: List<Rect>,
  covered: List<Rect>,
}

pub fn survey(history: [Entry], layer: Size, area: Rect) -> Survey {
  claim if succeeds {
    area_of(result.documented) + area_of(result.missing) == area.area()
  }

  claim if succeeds {
    every spot: Spot {
      inside = area.has(spot)
      documented = is_documented(history, layer, spot)
      hidden = is_hidden(history, layer, spot)
      times_in(result.documented, spot) == Int(inside and documented)
        and times_in(result.missing, spot) == Int(inside and not documented)
        and times_in(result.missing_under_cover, spot) == Int(inside and not documented and hidden)
        and times_in(result.covered, spot) == Int(inside and hidden)
    }
  }

  pictured = divide([area], picture_marks(history, layer))
  covers = cover_marks(history, layer)
  missing = tidied(pictured.off)
  missing_under_cover = tidied(divide(missing, covers).on)
  covered = tidied(divide([area], covers).on)
  Survey { documented: tidied(pictured.on), missing, missing_under_cover, covered }
}

pub spec fn is_fully_photographed(history: [Entry], layer: Int, area: Rect) -> Bool {
  every spot: Spot {
    if area.has(spot) { is_documented(history, layer, spot) }
  }
}

pub spec fn has_all_pictures(history: [Entry], layers: [Layer], area: Rect) -> Bool {
  every index, layer in layers {
    if layer.required { is_fully_photographed(history, index, area) }
  }
}

// `beneath` is the layers that a cover would hide, from the back.
pub fn is_photographed(history: [Entry], beneath: [Layer], area: Rect) -> Bool {
  claim if succeeds { result == has_all_pictures(history, beneath, area) }

  for index, layer in beneath {
    if layer.required and has_gap(history, index, area) { return false }
  }

  true
}

fn has_gap(history: [Entry], layer: Size, area: Rect) -> Bool {
  claim if succeeds { result == not is_fully_photographed(history, layer, area) }

  missing = divide([area], picture_marks(history, layer)).off
  prove if missing.first() is some(gap) { times_in(missing, Spot { x: gap.x, y: gap.y }) > 0 }
  not missing.is_empty()
}

pub spec fn is_fully_seen(history: [Entry], layer: Int, area: Rect, seen: Int) -> Bool {
  every spot: Spot {
    if area.has(spot) { is_seen(history, layer, spot, seen) }
  }
}

pub fn has_unseen(history: [Entry], layer: Size, area: Rect, seen: Int) -> Bool {
  claim if succeeds { result == not is_fully_seen(history, layer, area, seen) }

  unseen = divide([area], seen_marks(history, layer, seen)).off
  prove if unseen.first() is some(gap) { times_in(unseen, Spot { x: gap.x, y: gap.y }) > 0 }
  not unseen.is_empty()
}
