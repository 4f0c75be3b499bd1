// The route that lists what each of a site's walls still lacks, in pictures and in sign-offs.
import json { Json }
import server/http { Request, SignedIn }
import server/verbs { Verbs }
import ./access { Viewer }
import ./approval { divide_by_signoffs, has_all_signoffs, is_signed_off }
import ./drawing { Layer, Wall }
import ./evidence { Survey, has_all_pictures, is_fully_photographed, survey }
import ./geometry { Rect, Spot, area_of, has_any_spot, times_in, total_area }
import ./history { Entry, is_documented, is_full, is_hidden }
import ./regions { TooIntricate, tidied }
import ./state { database, State }

// A page of a site's gaps ends once it has dealt with this many walls, entries and rectangles.
const work_per_page = 2_000

pub fn add_routes(edit router: http.Router<Text>) {
  router.read("GET /sites/:site/gaps", list_gaps)
}

data Gap is Json {
  layer: Text,
  missing_mm2: Int,
  missing: List<Rect>,
  missing_under_cover: List<Rect>,
}

// What an inspected layer has pictures of, but no sign-off.
data Awaited is Json { layer: Text, unsigned: List<Rect> }

// A wall that's too intricate to survey whole is listed as that, so it doesn't hide the others.
type Status = ready | awaiting_inspection | not_ready | history_full | too_intricate

// A wall that's too intricate has neither `gaps` nor `awaiting`, since they aren't known.
data WallGaps is Json {
  id: Text,
  name: Text,
  status: Status,
  corrections: Int,
  gaps: List<Gap>?,
  awaiting: List<Awaited>?,
}

spec fn Gap.describes(self, wall: Wall, history: [Entry], index: Int) -> Bool {
  opaque
  wall.layers.get(index)?.name == @layer
    and @missing_mm2 == area_of(@missing)
    and every spot: Spot {
      is_missing = wall.face().has(spot) and not is_documented(history, index, spot)
      times_in(@missing, spot) == Int(is_missing)
        and times_in(@missing_under_cover, spot)
          == Int(is_missing and is_hidden(history, index, spot))
    }
}

spec fn lacks_pictures(wall: Wall, history: [Entry], index: Int) -> Bool {
  wall.layers.get(index) is some(layer)
    and layer.required
    and not is_fully_photographed(history, index, wall.face())
}

// There's a gap for each required layer that lacks a picture, and for no other.
spec fn lists_gaps(gaps: [Gap], wall: Wall, history: [Entry]) -> Bool {
  every index in 0..wall.layers.size {
    if lacks_pictures(wall, history, index) {
      any gap in gaps { gap.describes(wall, history, index) }
    }
  }
    and every gap in gaps {
      any index in 0..wall.layers.size {
        lacks_pictures(wall, history, index) and gap.describes(wall, history, index)
      }
    }
}

spec fn is_unsigned(history: [Entry], index: Int, area: Rect, spot: Spot) -> Bool {
  area.has(spot)
    and is_documented(history, index, spot)
    and not is_signed_off(history, index, spot, none)
}

spec fn Awaited.describes(self, wall: Wall, history: [Entry], index: Int) -> Bool {
  opaque
  wall.layers.get(index)?.name == @layer and every spot: Spot {
    times_in(@unsigned, spot) == Int(is_unsigned(history, index, wall.face(), spot))
  }
}

spec fn awaits_inspection(wall: Wall, history: [Entry], index: Int) -> Bool {
  wall.layers.get(index)?.inspected == true
    and any spot: Spot { is_unsigned(history, index, wall.face(), spot) }
}

// It lists each inspected layer that has something unsigned, and no other.
spec fn lists_awaited(awaiting: [Awaited], wall: Wall, history: [Entry]) -> Bool {
  every index in 0..wall.layers.size {
    if awaits_inspection(wall, history, index) {
      any awaited in awaiting { awaited.describes(wall, history, index) }
    }
  }
    and every awaited in awaiting {
      any index in 0..wall.layers.size {
        awaits_inspection(wall, history, index) and awaited.describes(wall, history, index)
      }
    }
}

// The pictures and the sign-offs that one layer still needs.
fn layer_needs(wall: Wall, history: [Entry], index: Size) -> (Gap?, Awaited?) {
  require index < wall.layers.size
  claim if succeeds {
    (result.0 is not none) == lacks_pictures(wall, history, index)
  }

  claim if succeeds {
    (result.1 is not none) == awaits_inspection(wall, history, index)
  }

  claim if succeeds and result.0 is some(gap) { gap.describes(wall, history, index) }
  claim if succeeds and result.1 is some(awaited) { awaited.describes(wall, history, index) }

  Layer { name: layer, required, inspected } = wall.layers[index]
  if not required { return (none, none) }  // It can't be inspected either.

  // What's covered isn't listed, but it too can make a wall too intricate.
  Survey { documented, missing, missing_under_cover, .. } = survey(history, index, wall.face())
  unsigned: List<Rect> = if inspected {
    tidied(divide_by_signoffs(documented, history, index).off)
  } else {
    []
  }

  missing_mm2 = total_area(missing)
  gap: Gap? = if has_any_spot(missing) {
    Gap { layer, missing_mm2, missing, missing_under_cover }
  } else {
    none
  }

  awaited: Awaited? = if has_any_spot(unsigned) { Awaited { layer, unsigned } } else { none }
  (gap, awaited)
}

fn wall_needs(wall: Wall, history: [Entry]) -> (List<Gap>, List<Awaited>) {
  claim if succeeds { lists_gaps(result.0, wall, history) }
  claim if succeeds { lists_awaited(result.1, wall, history) }
  claim if succeeds {
    result.0.is_empty() == has_all_pictures(history, wall.layers, wall.face())
  }

  claim if succeeds and has_all_pictures(history, wall.layers, wall.face()) {
    result.1.is_empty() == has_all_signoffs(history, wall.layers, wall.face(), none)
  }

  var gaps = List<Gap>(), awaiting = List<Awaited>()
  for index in 0..wall.layers.size {
    (pictures, signoffs) = layer_needs(wall, history, index)
    if pictures is some(gap) { gaps.push(gap) }
    if signoffs is some(awaited) { awaiting.push(awaited) }
  }

  (gaps, awaiting)
}

spec fn WallGaps.describes(self, wall: Wall, history: [Entry]) -> Bool {
  opaque
  if @status is :too_intricate { return @gaps is none and @awaiting is none }
  (some(gaps), some(awaiting)) = (@gaps, @awaiting) else return false
  is_pictured = history.size < 2_200 and has_all_pictures(history, wall.layers, wall.face())
  is_signed = has_all_signoffs(history, wall.layers, wall.face(), none)
  lists_gaps(gaps, wall, history)
    and lists_awaited(awaiting, wall, history)
    and (@status is :history_full) == (history.size >= 2_200)
    and (@status is :ready) == (is_pictured and is_signed)
    and (@status is :awaiting_inspection) == (is_pictured and not is_signed)
}

fn wall_gaps(id: Str, wall: Wall, history: [Entry], corrections: Int) -> WallGaps {
  claim result.id == id and result.corrections == corrections and result.describes(wall, history)

  // Whatever the status, an empty list means that nothing belongs in it.
  claim if result.gaps is some([]) { has_all_pictures(history, wall.layers, wall.face()) }
  claim if result.awaiting is some([]) {
    every index in 0..wall.layers.size { not awaits_inspection(wall, history, index) }
  }

  (gaps, awaiting) = wall_needs(wall, history) catch TooIntricate(_) {
    return WallGaps {
      id,
      name: wall.name,
      status: :too_intricate,
      corrections,
      gaps: none,
      awaiting: none,
    }
  }

  status: Status = if is_full(history) {
    :history_full
  } else if not gaps.is_empty() {
    :not_ready
  } else if not awaiting.is_empty() {
    :awaiting_inspection
  } else {
    :ready
  }

  WallGaps { id, name: wall.name, status, corrections, gaps, awaiting }
}

data Position is http.Query { from: Text = "" }
data GapsReply is Json { walls: List<WallGaps>, next: Text? }

spec fn WallGaps.is_true_of(self, state: State, site: Str) -> Bool {
  @corrections == state.corrections.count_in(:under((site, @id)))
    and state.saved_wall(site, @id) is some(wall)
    and any history: List<Entry> {
      state.has_history(site, @id, history) and @describes(wall, history)
    }
}

fn page_of_gaps(state: State, viewer: Viewer, first: Str) -> GapsReply {
  claim every listed in result.walls { listed.is_true_of(state, viewer.site()) }

  // No wall is skipped.
  claim every id: Text {
    if state.saved_wall(viewer.site(), id) is not none and id >= first {
      (result.next is some(next) and id >= next) or any listed in result.walls { listed.id == id }
    }
  }

  var walls = List<WallGaps>(), work = 0
  for row in state.walls.all().under(viewer.site()).from((viewer.site(), first)) {
    invariant every other: Text {
      if state.saved_wall(viewer.site(), other) is not none and other >= first {
        _rest.rows_left().has((viewer.site(), other)) or any listed in walls { listed.id == other }
      }
    }

    (_, id) = row.key()
    if work >= work_per_page { return GapsReply { walls, next: id } }
    history = viewer.history(state, id)
    corrections = state.corrections.count_under((viewer.site(), id))
    found = wall_gaps(id, viewer.open(row.value()), history, corrections)
    work += 1
      + history.size
      + (found.gaps else []).sum(gap => gap.missing.size + gap.missing_under_cover.size)
      + (found.awaiting else []).sum(awaited => awaited.unsigned.size)
    walls.push(found)
  }

  GapsReply { walls, next: none }
}

fn list_gaps(caller: SignedIn<Text>, request: Request, site: Str, position: Position) -> GapsReply {
  database.read(request, state => {
    page_of_gaps(state, access.enter(state, caller, site, :look), position.from)
  })
}
