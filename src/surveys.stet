// The routes that show inspectors what still lacks a picture.
import json { Json }
import server/http { Request, SignedIn }
import server/verbs { Verbs }
import ./access
import ./drawing { Layer, Name, Wall }
import ./evidence { Survey, is_ready, survey }
import ./geometry { Length, Offset, Rect, total_area }
import ./history { Entry, is_full }
import ./regions { TooIntricate }
import ./replies { depth_beneath, measured, off_the_wall, refuse_unknown_names, too_intricate }
import ./state { database }

// A page of a site's gaps ends once it has dealt with this many walls, entries and rectangles.
const work_per_page = 2_000

pub fn add_routes(edit router: http.Router<Text>) {
  router.read("GET /sites/:site/walls/:wall/survey", survey_wall)
  router.read("GET /sites/:site/gaps", list_gaps)
}

data LayerReply is Json {
  name: Text,
  required: Bool,
  documented_mm2: Int,
  missing_mm2: Int,
  documented: List<Rect>,
  missing: List<Rect>,
  missing_under_cover: List<Rect>,
  covered: List<Rect>,
}

fn layer_reply(history: [Entry], index: Size, layer: Layer, area: Rect) -> LayerReply {
  claim if succeeds { result.documented_mm2 + result.missing_mm2 == area.area() }

  found = survey(history, index, area)
  LayerReply {
    name: layer.name,
    required: layer.required,
    documented_mm2: total_area(found.documented),
    missing_mm2: total_area(found.missing),
    documented: found.documented,
    missing: found.missing,
    missing_under_cover: found.missing_under_cover,
    covered: found.covered,
  }
}

data SurveyReply is Json {
  wall: Text,
  area: Rect,
  area_mm2: Int,
  ready_to_cover: Bool,
  history_full: Bool,
  layers: List<LayerReply>,
}

fn survey_reply(name: Str, history: [Entry], beneath: [Layer], area: Rect) -> SurveyReply {
  var layers = List<LayerReply>()
  for index, layer in beneath { layers.push(layer_reply(history, index, layer, area)) }
  SurveyReply {
    wall: name,
    area,
    area_mm2: area.area(),
    ready_to_cover: not is_full(history) and is_ready(history, beneath, area),
    history_full: is_full(history),
    layers,
  }
}

// With no width or height, the area runs to the wall's edge.
data Scope is http.Query {
  x: Offset = 0,
  y: Offset = 0,
  width: Length?,
  height: Length?,
  beneath: Name?,
}

fn Scope.area_on(self, wall: Wall) -> Rect {
  if @x >= wall.width or @y >= wall.height { fail off_the_wall() }
  measured(wall, @x, @y, @width else (wall.width - @x), @height else (wall.height - @y))
}

fn survey_wall(
  caller: SignedIn<Text>,
  request: Request,
  site: Str,
  wall: Str,
  scope: Scope,
) -> SurveyReply {
  refuse_unknown_names(request, ["x", "y", "width", "height", "beneath"])
  database.read(request, state => {
    viewer = access.enter(state, caller, site, :look)
    drawing = viewer.wall(state, wall)
    beneath = drawing.layers[..depth_beneath(drawing, scope.beneath)]
    area = scope.area_on(drawing)
    survey_reply(drawing.name, viewer.history(state, wall), beneath, area) catch TooIntricate(_) {
      fail too_intricate()
    }
  })
}

data Gap is Json {
  layer: Text,
  missing_mm2: Int,
  missing: List<Rect>,
  missing_under_cover: List<Rect>,
}

// A wall that's too intricate to survey whole is listed as that, so it doesn't hide the others.
type Status = ready | not_ready | history_full | too_intricate

data WallGaps is Json { id: Text, name: Text, status: Status, gaps: List<Gap> }

fn gaps_in(wall: Wall, history: [Entry]) -> List<Gap> {
  var gaps = List<Gap>()
  for index, layer in wall.layers {
    if not layer.required { continue }
    Survey { missing, missing_under_cover, .. } = survey(history, index, wall.face())
    if missing.is_empty() { continue }
    gaps.push(Gap {
      layer: layer.name,
      missing_mm2: total_area(missing),
      missing,
      missing_under_cover,
    })
  }

  gaps
}

fn wall_gaps(id: Str, wall: Wall, history: [Entry]) -> WallGaps {
  gaps = gaps_in(wall, history) catch TooIntricate(_) {
    return WallGaps { id, name: wall.name, status: :too_intricate, gaps: [] }
  }

  status: Status = if is_full(history) {
    :history_full
  } else if gaps.is_empty() {
    :ready
  } else {
    :not_ready
  }

  WallGaps { id, name: wall.name, status, gaps }
}

data Position is http.Query { from: Text = "" }
data GapsReply is Json { walls: List<WallGaps>, next: Text? }

fn list_gaps(caller: SignedIn<Text>, request: Request, site: Str, position: Position) -> GapsReply {
  database.read(request, state => {
    viewer = access.enter(state, caller, site, :look)
    var walls = List<WallGaps>(), work = 0
    for row in state.walls.all().under(viewer.site()).from((viewer.site(), position.from)) {
      (_, id) = row.key()
      if work >= work_per_page { return GapsReply { walls, next: id } }
      history = viewer.history(state, id)
      found = wall_gaps(id, viewer.open(row.value()), history)
      work += 1
        + history.size
        + found.gaps.sum(gap => gap.missing.size + gap.missing_under_cover.size)
      walls.push(found)
    }

    GapsReply { walls, next: none }
  })
}
