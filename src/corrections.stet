// The one way that a saved wall is changed.
import json { Json }
import server/private_rows { Private }
import server/saved_state { Tx }
import ./access
import ./drawing { Name, Wall }
import ./state { State }

// Whatever is left out or null stays as it is.
pub data Correction is Json { name: Name? }

fn Correction.applied_to(self, wall: Wall) -> Wall { Wall { ..wall, name: @name else wall.name } }

pub fn correct_wall(edit state: State, tx: Tx, site: Str, id: Str, correction: Correction) -> Wall {
  wall = access.enter_to_write(state, tx, site, :record).wall(state, id)
  corrected = correction.applied_to(wall)
  state.walls.put((site, id), Private(site, corrected))
  corrected
}
