// A plain model of a tiny wall, which keeps the facts of each square millimeter of each layer
// separately. It's written from SPEC.md and NOTES.md, and shares no code with the server.

pub const width = 4
pub const height = 3
pub const layer_names = ["pipes", "frame", "wires"]
const is_required = [true, false, true]

pub type Layer = Int where 0 <= it < 3
pub type Column = Int where 0 <= it < width
pub type Row = Int where 0 <= it < height

// The cells between two corners, or the whole wall.
pub type Patch = whole | between(Column, Row, Column, Row)

// Returns the first and last column and row.
pub fn Patch.bounds(self) -> (Int, Int, Int, Int) {
  :between(x1, y1, x2, y2) = self else return (0, 0, width - 1, height - 1)
  (min(x1, x2), min(y1, y2), max(x1, x2), max(y1, y2))
}

pub fn Patch.has(self, cell: Cell) -> Bool {
  (left, bottom, right, top) = @bounds()
  left <= cell.x <= right and bottom <= cell.y <= top
}

// Time is counted in steps. `pictures` has when each was taken, and its number.
pub data Cell {
  layer: Int,
  x: Int,
  y: Int,
  pictures: List<(Int, Int)> = [],
  reworked_at: Int = -1_000,
  is_covered: Bool = false,
  covered_after: Set<Int> = Set(),
}

pub fn Cell.is_documented(self) -> Bool { @pictures.any(((taken, _)) => taken >= @reworked_at) }

pub data Model { cells: List<Cell>, now: Int = 0, entries: Int = 0 }

pub fn new_model() -> Model {
  cells = List.filled_by(3 * width * height, i => Cell {
    layer: i % 3,
    x: i / 3 % width,
    y: i / 3 / width,
  })

  Model { cells }
}

pub fn Model.end_step(edit self) {
  for edit cell in @cells {
    if cell.is_covered { cell.covered_after.add(@now) }
  }

  @now += 1
}

fn Model.was_covered(self, cell: Cell, step: Int) -> Bool {
  if step == @now { cell.is_covered } else { cell.covered_after.has(step) }
}

// The picture was taken in this step, or just after an earlier one. Returns whether it's accepted.
pub fn Model.picture(edit self, patch: Patch, layer: Int, taken: Int) -> Bool {
  if @cells.any(cell => cell.layer == layer and patch.has(cell) and @was_covered(cell, taken)) {
    return false
  }

  @entries += 1
  for edit cell in @cells {
    if cell.layer == layer and patch.has(cell) { cell.pictures.push((taken, @entries)) }
  }

  true
}

pub fn Model.rework(edit self, patch: Patch, layer: Layer?) {
  @entries += 1
  for edit cell in @cells {
    if patch.has(cell) and (layer is none or layer == cell.layer) { cell.reworked_at = @now }
  }
}

pub fn Model.is_ready(self, patch: Patch, beneath: Int) -> Bool {
  @cells.all(
    cell => cell.is_documented()
      or not (patch.has(cell) and cell.layer < beneath and is_required[cell.layer])
  )
}

pub fn Model.has_gap(self, layer: Int) -> Bool {
  is_required[layer] and @cells.any(cell => cell.layer == layer and not cell.is_documented())
}

pub fn Model.cover(edit self, patch: Patch, beneath: Int) {
  @entries += 1
  for edit cell in @cells {
    if patch.has(cell) and cell.layer < beneath { cell.is_covered = true }
  }
}

pub fn Model.reopen(edit self, patch: Patch, down_to: Int) {
  @entries += 1
  for edit cell in @cells {
    if patch.has(cell) and cell.layer >= down_to { cell.is_covered = false }
  }
}
