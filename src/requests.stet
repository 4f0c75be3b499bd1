// What several routes share in reading requests.
import error
import url
import server/http { Request }
import ./drawing { Name, Wall }
import ./geometry { Length, Offset, Rect }
import ./replies { off_the_wall }

const max_minutes_ahead = 5  // Phone clocks run fast.

// The library skips a name in a query that it doesn't know, so a misspelled one would silently get
// its default. A route whose defaults can change what counts as documented has to call this.
pub fn refuse_unknown_names(request: Request, known: [Str]) {
  (_, query) = request.target().cut('?')
  for param in url.parse_query(query else "") {
    if not known.has(param.name) {
      unknown = error.bad_request("isn't a known field", code: "unknown_name")
      fail error.with_field(unknown, param.name)
    }
  }
}

// A time that this lets through may still be a little ahead, and then has to count as now.
pub fn refuse_far_ahead(field: Str, stated: Moment, now: Moment) {
  claim succeeds == (stated <= now + 5m)

  if stated > now + max_minutes_ahead * 1m {
    fail error.with_field(error.bad_request("can't be more than 5 minutes ahead"), field)
  }
}

// `field` is where the client named the layer.
pub fn layer_named(wall: Wall, field: Str, name: Str) -> Size {
  claim succeeds == any layer in wall.layers { layer.name == name }
  claim if succeeds {
    result < wall.layers.size and wall.layers[result].name == name
  }

  found = wall.layers.find_where(layer => layer.name == name)
  error.check_field(field, found, "isn't one of this wall's layers")
}

pub type LayerNames = List<Name> where not it.is_empty(), "can't be empty"

// The layers that a request names, from back to front and once each. With no names, it's them all.
pub fn layers_named(wall: Wall, names: LayerNames?) -> List<Size> {
  claim if succeeds {
    every index, layer in wall.layers {
      result.has(index) == if names is some(named) { named.has(layer.name) } else { true }
    }
  }

  if names is some(named) {
    for name in named { _ = layer_named(wall, "layers", name) }  // This fails unless it's a layer.
  }

  var layers = List<Size>()
  for index, layer in wall.layers {
    if names?.has(layer.name) else true { layers.push(index) }
  }

  layers
}

// How many layers lie beneath the named one. With no name that's all of them, as under wallboard.
pub fn depth_beneath(wall: Wall, name: Text?) -> Size {
  claim if succeeds {
    result <= wall.layers.size and wall.layers.get(result)?.name == name
  }

  layer_named(wall, "beneath", name else return wall.layers.size)
}

// Makes a rectangle on the wall from a query's numbers.
pub fn measured(wall: Wall, x: Offset, y: Offset, width: Length, height: Length) -> Rect {
  claim succeeds == (x + width <= wall.width and y + height <= wall.height)
  claim if succeeds {
    (result.x, result.y, result.width, result.height) == (x, y, width, height)
  }

  if x + width > wall.width or y + height > wall.height { fail off_the_wall() }
  Rect { x, y, width, height }
}
