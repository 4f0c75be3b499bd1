// Works out from a wall's history which parts of it have current pictures.
import ./drawing { Layer }
import ./geometry { Rect, Spot, area_of, has_any_spot, times_in }
import ./history {
  Entry, cover_marks, is_documented, is_documented_up_to, is_hidden, picture_marks,
}
import ./regions { divide, tidied }

// As a limit on the numbers of the pictures that count, this leaves none out.
const any_number = Int.max_value()

// One layer within an area. `missing_under_cover` is the part of `missing` that has to be reopened
// before it can be photographed.
pub data Survey {
  documented: List<Rect>,
  missing: List<Rect>,
  missing_under_cover: List<Rect>,
  covered: List<Rect>,
}

pub fn survey(history: [Entry], layer: Size, area: Rect) -> Survey {
  claim if succeeds {
    area_of(result.documented) + area_of(result.missing) == area.area()
  }

  claim if succeeds {
    every spot: Spot {
      inside = area.has(spot)
      documented = is_documented(history, layer, spot)
      hidden = is_hidden(history, layer, spot)
      times_in(result.documented, spot) == Int(inside and documented)
        and times_in(result.missing, spot) == Int(inside and not documented)
        and times_in(result.missing_under_cover, spot) == Int(inside and not documented and hidden)
        and times_in(result.covered, spot) == Int(inside and hidden)
    }
  }

  pictured = divide([area], picture_marks(history, layer, up_to: any_number))
  covers = cover_marks(history, layer)
  missing = tidied(pictured.off)
  missing_under_cover = tidied(divide(missing, covers).on)
  covered = tidied(divide([area], covers).on)
  Survey { documented: tidied(pictured.on), missing, missing_under_cover, covered }
}

pub spec fn is_fully_photographed(history: [Entry], layer: Int, area: Rect) -> Bool {
  every spot: Spot {
    if area.has(spot) { is_documented(history, layer, spot) }
  }
}

pub spec fn has_all_pictures(history: [Entry], layers: [Layer], area: Rect) -> Bool {
  every index, layer in layers {
    if layer.required { is_fully_photographed(history, index, area) }
  }
}

// `beneath` is the layers that a cover would hide, from the back.
pub fn is_photographed(history: [Entry], beneath: [Layer], area: Rect) -> Bool {
  claim if succeeds { result == has_all_pictures(history, beneath, area) }

  for index, layer in beneath {
    if layer.required and has_gap(history, index, area, up_to: any_number) { return false }
  }

  true
}

pub spec fn is_fully_photographed_up_to(
  history: [Entry],
  layer: Int,
  area: Rect,
  up_to: Int,
) -> Bool {
  every spot: Spot {
    if area.has(spot) { is_documented_up_to(history, layer, spot, up_to) }
  }
}

// Some of the area has no current picture whose number is at most `up_to`.
pub fn has_gap(history: [Entry], layer: Size, area: Rect, up_to: Int) -> Bool {
  claim if succeeds {
    result == not is_fully_photographed_up_to(history, layer, area, up_to)
  }

  has_any_spot(divide([area], picture_marks(history, layer, up_to)).off)
}
