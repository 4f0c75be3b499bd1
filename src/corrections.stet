// The one way that a saved wall is changed, and the record that's kept of that.
import error
import json { Json }
import server/private_rows { Private }
import server/saved_state { Tx }
import ./access
import ./drawing { Layer, Name, Wall }
import ./history { Entry }
import ./replies
import ./requests { layer_named }
import ./state { SavedCorrection, State }

const discarded_per_change = 1_000

// Whatever is left out or null stays as it is.
pub data Correction is Json { name: Name?, layers: List<LayerCorrection>? }
pub data LayerCorrection is Json { name: Name, required: Bool?, inspected: Bool? }

spec fn LayerCorrection.fits(self, wall: Wall) -> Bool {
  any layer in wall.layers {
    layer.name == @name
      and ((@required else layer.required) or not (@inspected else layer.inspected))
  }
}

// Each listed layer is one of the wall's, is listed once, and isn't left inspected but not
// required.
spec fn all_fit(listed: [LayerCorrection], wall: Wall) -> Bool {
  every at, change in listed {
    change.fits(wall) and every earlier in 0..at { listed[earlier].name != change.name }
  }
}

// The layer has each value that's listed for it, and is otherwise as it was.
spec fn is_as_listed(listed: [LayerCorrection], was: Layer, layer: Layer) -> Bool {
  layer.name == was.name
    and (layer == was or any change in listed { change.name == was.name })
    and every change in listed {
      if change.name == was.name {
        layer.required == (change.required else was.required)
          and layer.inspected == (change.inspected else was.inspected)
      }
    }
}

spec fn Correction.turns(self, was: Wall, wall: Wall) -> Bool {
  wall.name == (@name else was.name)
    and (wall.width, wall.height, wall.layers.size) == (was.width, was.height, was.layers.size)
    and every index, layer in was.layers {
      is_as_listed(@layers else [], layer, wall.layers[index])
    }
}

// It stops some layer being required, or being inspected.
spec fn Correction.eases(self, wall: Wall) -> Bool {
  any change in @layers else [] {
    any layer in wall.layers {
      layer.name == change.name
        and ((layer.required and change.required == false)
          or (layer.inspected and change.inspected == false))
    }
  }
}

fn LayerCorrection.applied_to(self, layer: Layer) -> Layer {
  (required, inspected) = (@required else layer.required, @inspected else layer.inspected)
  if inspected and not required {
    fail bad_layers("can't leave a layer inspected and not required")
  }

  Layer { name: layer.name, required, inspected }
}

fn Correction.applied_to(self, wall: Wall) -> Wall {
  claim succeeds == all_fit(@layers else [], wall)
  claim if succeeds { @turns(wall, result) }

  listed = @layers else []
  var layers = copy wall.layers
  for at, change in listed {
    index = layer_named(wall, "layers", change.name)
    if listed[..at].any(earlier => earlier.name == change.name) {
      fail bad_layers("can't list a layer twice")
    }

    layers[index] = change.applied_to(wall.layers[index])
  }

  Wall { ..wall, name: @name else wall.name, layers }
}

fn bad_layers(why: error.Sentence) -> error.Error {
  error.with_field(error.bad_request(why), "layers")
}

pub fn correct_wall(edit state: State, tx: Tx, site: Str, id: Str, correction: Correction) -> Wall {
  spec role = (old state).role(site, tx.user_id)
  claim succeeds
    == ((old state).saved_wall(site, id) is some(was)
      and all_fit(correction.layers else [], was)
      and (role == :manager or (role == :crew and not correction.eases(was))))
  claim if fails { identical(state, old state) }
  claim if succeeds {
    (old state).saved_wall(site, id) is some(was)
      and correction.turns(was, result)
      and identical(state.saved_wall(site, id), some(result))
      and state.differs_only_in_wall(old state, site, id)
  }

  // The harm to rule out is evidence that's lost, or passes to another layer. What's documented,
  // covered and signed off in a layer depends only on its place in the wall, and on the history.
  claim every history: List<Entry> {
    state.has_history(site, id, history) == (old state).has_history(site, id, history)
  }

  wall = access.enter_to_write(state, tx, site, :record).wall(state, id)
  corrected = correction.applied_to(wall)
  viewer = access.enter_to_write(state, tx, site, access.to_correct(wall, corrected))
  if corrected == wall { return wall }

  by = state.name_on(site, tx.user_id) else panic("a viewer is one of the site's people")
  record = SavedCorrection { by, recorded_at: tx.now, before: wall, after: corrected }
  number = state.corrections.count_under((site, id)) + 1
  state.corrections.insert((viewer.site(), id, number), Private(viewer.site(), record))
  state.walls.put((viewer.site(), id), Private(viewer.site(), corrected))
  corrected
}

// A removed wall may have more corrections than one change can discard. Nothing shows the rest, and
// this is called again in the background until they're gone.
pub fn discard_corrections(edit state: State, tx: Tx, wall: (Text, Text)) {
  if state.walls.has(wall) { panic("a removed wall's id is never used again") }
  _ = state.corrections.remove_range(:under(wall), discarded_per_change)
  if state.corrections.count_under(wall) == 0 {
    state.removed_walls.remove(wall)
  } else {
    state.removed_walls.put(wall, tx.now + 1ms)
  }
}
