// The one way that a saved wall is changed.
import error
import json { Json }
import server/private_rows { Private }
import server/saved_state { Tx }
import ./access
import ./drawing { Layer, Name, Wall }
import ./replies { layer_named }
import ./state { State }

// Whatever is left out or null stays as it is.
pub data Correction is Json { name: Name?, layers: List<LayerCorrection>? }
pub data LayerCorrection is Json { name: Name, required: Bool?, inspected: Bool? }

fn LayerCorrection.applied_to(self, layer: Layer) -> Layer {
  (required, inspected) = (@required else layer.required, @inspected else layer.inspected)
  if inspected and not required {
    fail bad_layers("can't leave a layer inspected and not required")
  }

  Layer { name: layer.name, required, inspected }
}

fn Correction.applied_to(self, wall: Wall) -> Wall {
  listed = @layers else []
  var layers = copy wall.layers
  for at, change in listed {
    index = layer_named(wall, "layers", change.name)
    if listed[..at].any(earlier => earlier.name == change.name) {
      fail bad_layers("can't list a layer twice")
    }

    layers[index] = change.applied_to(wall.layers[index])
  }

  Wall { ..wall, name: @name else wall.name, layers }
}

fn bad_layers(why: error.Sentence) -> error.Error {
  error.with_field(error.bad_request(why), "layers")
}

pub fn correct_wall(edit state: State, tx: Tx, site: Str, id: Str, correction: Correction) -> Wall {
  wall = access.enter_to_write(state, tx, site, :record).wall(state, id)
  corrected = correction.applied_to(wall)
  viewer = access.enter_to_write(state, tx, site, access.to_correct(wall, corrected))
  state.walls.put((viewer.site(), id), Private(viewer.site(), corrected))
  corrected
}
