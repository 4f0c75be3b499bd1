// A wall as it's planned: its size, and the layers that will be hidden in it.
import json { Json }
import ./geometry { Length, Rect, Spot }

const max_layers = 12

pub type Name = Text where 1 <= it.size <= 200, not it.is_blank()

// A layer that isn't required can have pictures, but never holds up a cover. One that's inspected
// also has to be signed off before it's covered.
pub data Layer is Json { name: Name, required: Bool = true, inspected: Bool = false }
  where required or not inspected

// In the order that they're built, so from back to front. Elsewhere a layer is its index here.
pub type Layers = List<Layer> where 1 <= it.size <= max_layers and has_distinct_names(it)

fn has_distinct_names(layers: [Layer]) -> Bool {
  layers.all(layer => layers.count(other => other.name == layer.name) == 1)
}

pub data Wall { name: Name, width: Length, height: Length, layers: Layers }

pub fn Wall.face(self) -> Rect {
  claim every spot: Spot {
    result.has(spot) == (0 <= spot.x < @width and 0 <= spot.y < @height)
  }

  Rect { x: 0, y: 0, width: @width, height: @height }
}
