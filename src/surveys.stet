// The route that surveys an area of one wall, layer by layer.
import json { Json }
import server/http { Request, SignedIn }
import server/verbs { Verbs }
import ./access { Viewer }
import ./approval { divide_by_signoffs, has_all_signoffs, is_approved, is_signed_off }
import ./drawing { Layer, Name, Wall }
import ./evidence { has_all_pictures, is_photographed, survey }
import ./geometry { Length, Offset, Rect, Spot, area_of, times_in, total_area }
import ./history { Entry, is_documented, is_full, is_hidden }
import ./regions { TooIntricate, tidied }
import ./replies { off_the_wall, too_intricate }
import ./requests { depth_beneath, measured, refuse_unknown_names }
import ./state { database, State }

pub fn add_routes(edit router: http.Router<Text>) {
  router.read("GET /sites/:site/walls/:wall/survey", survey_wall)
}

data LayerReply is Json {
  name: Text,
  required: Bool,
  documented_mm2: Int,
  missing_mm2: Int,
  documented: List<Rect>,
  missing: List<Rect>,
  missing_under_cover: List<Rect>,
  covered: List<Rect>,
  signed_off: List<Rect>,
  unsigned: List<Rect>,
}

spec fn LayerReply.describes(self, history: [Entry], index: Int, layer: Layer, area: Rect) -> Bool {
  @name == layer.name
    and @required == layer.required
    and @documented_mm2 == area_of(@documented)
    and @missing_mm2 == area_of(@missing)
    and @documented_mm2 + @missing_mm2 == area.area()
    and every spot: Spot {
      inside = area.has(spot)
      documented = is_documented(history, index, spot)
      hidden = is_hidden(history, index, spot)
      signed = is_signed_off(history, index, spot, none)
      times_in(@documented, spot) == Int(inside and documented)
        and times_in(@missing, spot) == Int(inside and not documented)
        and times_in(@missing_under_cover, spot) == Int(inside and not documented and hidden)
        and times_in(@covered, spot) == Int(inside and hidden)
        and times_in(@signed_off, spot) == Int(inside and signed)
        and times_in(@signed_off, spot) + times_in(@unsigned, spot) == times_in(@documented, spot)
    }
}

fn layer_reply(history: [Entry], index: Size, layer: Layer, area: Rect) -> LayerReply {
  claim if succeeds { result.describes(history, index, layer, area) }

  found = survey(history, index, area)
  signed = divide_by_signoffs(found.documented, history, index)
  LayerReply {
    name: layer.name,
    required: layer.required,
    documented_mm2: total_area(found.documented),
    missing_mm2: total_area(found.missing),
    documented: found.documented,
    missing: found.missing,
    missing_under_cover: found.missing_under_cover,
    covered: found.covered,
    signed_off: tidied(signed.on),
    unsigned: tidied(signed.off),
  }
}

data SurveyReply is Json {
  wall: Text,
  area: Rect,
  area_mm2: Int,
  ready_to_cover: Bool,
  history_full: Bool,
  last_entry: Int,
  layers: List<LayerReply>,
}

spec fn SurveyReply.describes(self, history: [Entry], beneath: [Layer]) -> Bool {
  @area_mm2 == @area.width * @area.height
    and @history_full == (history.size >= 2_200)
    and @last_entry == history.size
    and @ready_to_cover
      == (not @history_full
        and has_all_pictures(history, beneath, @area)
        and has_all_signoffs(history, beneath, @area, none))
    and @layers.size == beneath.size
    and every index, layer in beneath { @layers[index].describes(history, index, layer, @area) }
}

fn survey_reply(name: Str, history: [Entry], beneath: [Layer], area: Rect) -> SurveyReply {
  claim if succeeds { result.area == area and result.describes(history, beneath) }

  var layers = List<LayerReply>()
  for index, layer in beneath { layers.push(layer_reply(history, index, layer, area)) }
  SurveyReply {
    wall: name,
    area,
    area_mm2: area.area(),
    ready_to_cover: not is_full(history)
      and is_photographed(history, beneath, area)
      and is_approved(history, beneath, area),
    history_full: is_full(history),
    last_entry: history.size,
    layers,
  }
}

// With no width or height, the area runs to the wall's edge.
data SurveyQuery is http.Query {
  x: Offset = 0,
  y: Offset = 0,
  width: Length?,
  height: Length?,
  beneath: Name?,
}

fn SurveyQuery.area_on(self, wall: Wall) -> Rect {
  if @x >= wall.width or @y >= wall.height { fail off_the_wall() }
  measured(wall, @x, @y, @width else (wall.width - @x), @height else (wall.height - @y))
}

// The reply is about the area and the layers that were asked for, and is true of them.
spec fn SurveyReply.answers(self, query: SurveyQuery, wall: Wall, history: [Entry]) -> Bool {
  (@area.x, @area.y) == (query.x, query.y)
    and @area.width == (query.width else (wall.width - query.x))
    and @area.height == (query.height else (wall.height - query.y))
    and @layers.size <= wall.layers.size
    and wall.layers.get(@layers.size)?.name == query.beneath
    and @describes(history, wall.layers[..@layers.size])
}

fn survey_of(state: State, viewer: Viewer, id: Str, query: SurveyQuery) -> SurveyReply {
  claim if succeeds {
    state.saved_wall(viewer.site(), id) is some(saved) and any history: List<Entry> {
      state.has_history(viewer.site(), id, history) and result.answers(query, saved, history)
    }
  }

  wall = viewer.wall(state, id)
  beneath = wall.layers[..depth_beneath(wall, query.beneath)]
  area = query.area_on(wall)
  survey_reply(wall.name, viewer.history(state, id), beneath, area) catch TooIntricate(_) {
    fail too_intricate()
  }
}

fn survey_wall(
  caller: SignedIn<Text>,
  request: Request,
  site: Str,
  wall: Str,
  query: SurveyQuery,
) -> SurveyReply {
  refuse_unknown_names(request, ["x", "y", "width", "height", "beneath"])
  database.read(request, state => {
    survey_of(state, access.enter(state, caller, site, :look), wall, query)
  })
}
