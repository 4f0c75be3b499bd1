// What several routes share in reading requests and writing replies.
import error
import json { Json }
import url
import server/http { Request }
import ./drawing { Name, Wall }
import ./geometry { Length, Offset, Rect }
import ./history { Entry }

const max_minutes_ahead = 5  // Phone clocks run fast.

// The library skips a name in a query that it doesn't know, so a misspelled one would silently get
// its default. A route whose defaults can change what counts as documented has to call this.
pub fn refuse_unknown_names(request: Request, known: [Str]) {
  (_, query) = request.target().cut('?')
  for param in url.parse_query(query else "") {
    if not known.has(param.name) {
      unknown = error.bad_request("isn't a known field", code: "unknown_name")
      fail error.with_field(unknown, param.name)
    }
  }
}

// A time that this lets through may still be a little ahead, and then has to count as now.
pub fn refuse_far_ahead(field: Str, stated: Moment, now: Moment) {
  claim succeeds == (stated <= now + 5m)

  if stated > now + max_minutes_ahead * 1m {
    fail error.with_field(error.bad_request("can't be more than 5 minutes ahead"), field)
  }
}

// `field` is where the client named the layer.
pub fn layer_named(wall: Wall, field: Str, name: Str) -> Size {
  claim succeeds == any layer in wall.layers { layer.name == name }
  claim if succeeds {
    result < wall.layers.size and wall.layers[result].name == name
  }

  found = wall.layers.find_where(layer => layer.name == name)
  error.check_field(field, found, "isn't one of this wall's layers")
}

pub type LayerNames = List<Name> where not it.is_empty(), "can't be empty"

// The layers that a request names, from back to front and once each. With no names, it's them all.
pub fn layers_named(wall: Wall, names: LayerNames?) -> List<Size> {
  claim if succeeds {
    every index, layer in wall.layers {
      result.has(index) == if names is some(named) { named.has(layer.name) } else { true }
    }
  }

  if names is some(named) {
    for name in named { _ = layer_named(wall, "layers", name) }  // This fails unless it's a layer.
  }

  var layers = List<Size>()
  for index, layer in wall.layers {
    if names?.has(layer.name) else true { layers.push(index) }
  }

  layers
}

// How many layers lie beneath the named one. With no name that's all of them, as under wallboard.
pub fn depth_beneath(wall: Wall, name: Text?) -> Size {
  claim if succeeds {
    result <= wall.layers.size and wall.layers.get(result)?.name == name
  }

  layer_named(wall, "beneath", name else return wall.layers.size)
}

// Makes a rectangle on the wall from a query's numbers.
pub fn measured(wall: Wall, x: Offset, y: Offset, width: Length, height: Length) -> Rect {
  claim succeeds == (x + width <= wall.width and y + height <= wall.height)
  claim if succeeds {
    (result.x, result.y, result.width, result.height) == (x, y, width, height)
  }

  if x + width > wall.width or y + height > wall.height { fail off_the_wall() }
  Rect { x, y, width, height }
}

pub fn off_the_wall() -> error.Error {
  error.bad_request("That isn't all on the wall.", code: "off_the_wall")
}

pub fn too_intricate() -> error.Error {
  error.new(422, "That area is in too many pieces. Try a smaller one.", code: "too_intricate")
}

pub fn picture_path(site: Str, wall: Str, number: Int) -> Text {
  "/sites/{site}/walls/{wall}/pictures/{number}"
}

pub type Kind = picture | rework | cover | reopening | rejection | signoff

// `layers` are those that it showed, changed, hid, exposed or judged.
pub data EntryReply is Json {
  number: Int,
  kind: Kind,
  area: Rect,
  layers: List<Text>,
  at: Moment,
  recorded_at: Moment,
  by: Text,
  note: Text?,
  waiver: Text?,
  download: Text?,
  picture: Int?,
  reason: Text?,
  seen: Int?,
}

pub fn entry_reply(site: Str, wall_id: Str, wall: Wall, entry: Entry) -> EntryReply {
  names = wall.layers.map<Text>(layer => layer.name)
  (kind, layers): (Kind, List<Text>) = match entry.event {
    :pictured(layer) => (:picture, [names[layer]])
    :reworked(reworked) => (:rework, reworked.map(layer => names[layer]))
    :covered(cover) => (:cover, names[..cover.depth])
    :reopened(deepest) => (:reopening, names[deepest..])
    :rejected(rejection) => (:rejection, [names[rejection.layer]])
    :signed_off(signoff) => (:signoff, signoff.layers.map(layer => names[layer]))
  }

  Entry { number, area, at, recorded_at, by, note, .. } = entry
  waiver: Text? = if entry.event is :covered(cover) { cover.waiver } else { none }
  download: Text? = if kind is :picture { picture_path(site, wall_id, number) } else { none }
  picture: Int? = if entry.event is :rejected(rejection) { rejection.picture } else { none }
  reason: Text? = if entry.event is :rejected(rejection) { rejection.reason } else { none }
  seen: Int? = if entry.event is :signed_off(signoff) { signoff.seen } else { none }

  EntryReply {
    number,
    kind,
    area,
    layers,
    at,
    recorded_at,
    by,
    note,
    waiver,
    download,
    picture,
    reason,
    seen,
  }
}
