// A plain model of a tiny wall, which keeps the facts of each square millimeter of each layer
// separately. It's written from SPEC.md and NOTES.md, and shares no code with the server.

pub const width = 4
pub const height = 3
pub const layer_names = ["pipes", "frame", "wires"]

pub type Layer = Int where 0 <= it < 3
pub type Column = Int where 0 <= it < width
pub type Row = Int where 0 <= it < height

// The cells between two corners, or the whole wall.
pub type Patch = whole | between(Column, Row, Column, Row)

// Returns the first and last column and row.
pub fn Patch.bounds(self) -> (Int, Int, Int, Int) {
  :between(x1, y1, x2, y2) = self else return (0, 0, width - 1, height - 1)
  (min(x1, x2), min(y1, y2), max(x1, x2), max(y1, y2))
}

pub fn Patch.has(self, cell: Cell) -> Bool {
  (left, bottom, right, top) = @bounds()
  left <= cell.x <= right and bottom <= cell.y <= top
}

// When something happened, and then its place in the order of arrival.
pub type Stamp = (Int, Int)

pub data Cell {
  layer: Int,
  x: Int,
  y: Int,
  pictures: List<Stamp> = [],
  reworks: List<Stamp> = [],
  covers: List<Stamp> = [],
  reopenings: List<Stamp> = [],
  rejections: List<(Int, Text)> = [],  // a picture's number and the reason, as they arrived
  vouched: List<(Int, Int)> = [],      // a sign-off's time, and a picture's number
}

pub fn Cell.rejected(self, picture: Stamp) -> Text? {
  @rejections.first_where(it => it.0 == picture.1).map(it => it.1)
}

pub fn Cell.is_current(self, picture: Stamp) -> Bool {
  @reworks.all(rework => rework < picture) and @rejected(picture) is none
}

pub fn Cell.is_documented(self) -> Bool { @pictures.any(picture => @is_current(picture)) }

pub fn Cell.is_signed(self, picture: Stamp) -> Bool {
  @is_current(picture) and @vouched.any(it => it.1 == picture.1)
}

pub fn Cell.is_signed_off(self) -> Bool { @pictures.any(picture => @is_signed(picture)) }

pub fn Cell.is_unsigned(self) -> Bool { @is_documented() and not @is_signed_off() }

// The cell as it was at that time, but with every rejection.
fn Cell.as_of(self, time: Int) -> Cell {
  Cell {
    ..self,
    pictures: @pictures.filter(it => it.0 <= time),
    reworks: @reworks.filter(it => it.0 <= time),
    covers: @covers.filter(it => it.0 <= time),
    reopenings: @reopenings.filter(it => it.0 <= time),
    vouched: @vouched.filter(it => it.0 <= time),
  }
}

pub fn Cell.is_covered(self) -> Bool {
  @covers.any(cover => @reopenings.all(reopening => reopening < cover))
}

// Whether each layer is required, and whether it's inspected.
pub type Flags = (List<Bool>, List<Bool>)

pub data Corrected { is_by_manager: Bool, before: Flags, after: Flags }

pub data Model {
  cells: List<Cell>,
  is_required: List<Bool> = [true, false, true],
  is_inspected: List<Bool>,
  entries: Int = 0,
  picture_numbers: List<Int> = [],
  corrections: List<Corrected> = [],
}

pub fn new_model(inspected: [Int]) -> Model {
  cells = List.filled_by(3 * width * height, i => Cell {
    layer: i % 3,
    x: i / 3 % width,
    y: i / 3 / width,
  })

  Model { cells, is_inspected: List.filled_by(3, layer => inspected.has(layer)) }
}

// Returns whether it's accepted.
pub fn Model.picture(edit self, patch: Patch, layer: Int, time: Int) -> Bool {
  if @cells.any(cell => cell.layer == layer and patch.has(cell) and cell.as_of(time).is_covered()) {
    return false
  }

  @entries += 1
  @picture_numbers.push(@entries)
  for edit cell in @cells {
    if cell.layer == layer and patch.has(cell) { cell.pictures.push((time, @entries)) }
  }

  true
}

pub fn Model.rework(edit self, patch: Patch, layer: Layer?, time: Int) {
  @entries += 1
  for edit cell in @cells {
    if patch.has(cell) and (layer is none or layer == cell.layer) {
      cell.reworks.push((time, @entries))
    }
  }
}

pub fn Model.is_photographed(self, patch: Patch, beneath: Int) -> Bool {
  @cells.all(
    cell => cell.is_documented()
      or not (patch.has(cell) and cell.layer < beneath and @is_required[cell.layer])
  )
}

pub fn Model.is_ready(self, patch: Patch, beneath: Int) -> Bool {
  @is_photographed(patch, beneath)
    and @cells.all(
      cell => cell.is_signed_off()
        or not (patch.has(cell) and cell.layer < beneath and @is_inspected[cell.layer])
    )
}

pub fn Model.status(self) -> Str {
  if @is_ready(:whole, 3) { return "ready" }
  if @is_photographed(:whole, 3) { "awaiting_inspection" } else { "not_ready" }
}

pub fn Model.awaits(self, layer: Int) -> Bool {
  @is_inspected[layer] and @cells.any(cell => cell.layer == layer and cell.is_unsigned())
}

pub fn Model.has_gap(self, layer: Int) -> Bool {
  @is_required[layer] and @cells.any(cell => cell.layer == layer and not cell.is_documented())
}

// Returns why it's refused, if it is.
pub fn Model.cover(edit self, patch: Patch, beneath: Int, time: Int, is_waived: Bool) -> Text? {
  hidden = @cells.filter(cell => patch.has(cell) and cell.layer < beneath)
  if hidden.any(cell => (cell.pictures + cell.reworks).any(it => it.0 > time)) {
    return "out_of_order"
  }

  then = Model { ..self, cells: @cells.map(cell => cell.as_of(time)) }
  is_photographed = then.is_photographed(patch, beneath) and @is_photographed(patch, beneath)
  if not is_photographed and not is_waived { return "not_ready" }
  is_ready = then.is_ready(patch, beneath) and @is_ready(patch, beneath)
  if not is_ready and not is_waived { return "not_signed_off" }

  @entries += 1
  for edit cell in @cells {
    if patch.has(cell) and cell.layer < beneath { cell.covers.push((time, @entries)) }
  }

  none
}

pub fn Model.reopen(edit self, patch: Patch, down_to: Int, time: Int) {
  @entries += 1
  for edit cell in @cells {
    if patch.has(cell) and cell.layer >= down_to { cell.reopenings.push((time, @entries)) }
  }
}

fn Cell.is_in(self, picture: Int) -> Bool { @pictures.any(it => it.1 == picture) }

// With no patch, this rejects all of the picture. Returns whether it's accepted.
pub fn Model.reject(edit self, picture: Int, patch: Patch?, reason: Str) -> Bool {
  layer = @cells.first_where(cell => cell.is_in(picture))?.layer else return false
  if patch is some(part)
      and @cells.any(cell => cell.layer == layer and part.has(cell) and not cell.is_in(picture)) {
    return false
  }

  @entries += 1
  for edit cell in @cells {
    if cell.is_in(picture) and (patch?.has(cell) else true) {
      cell.rejections.push((picture, reason))
    }
  }

  true
}

// Returns whether it's accepted.
pub fn Model.sign_off(edit self, patch: Patch, layers: [Int], seen: Int, time: Int) -> Bool {
  named = @cells.filter(cell => patch.has(cell) and layers.has(cell.layer))
  if not named.all(cell => cell.pictures.any(it => it.1 <= seen and cell.is_current(it))) {
    return false
  }

  @entries += 1
  for edit cell in @cells {
    if patch.has(cell) and layers.has(cell.layer) {
      cell.vouched.extend(cell.pictures.filter(it => it.1 <= seen).map(it => (time, it.1)))
    }
  }

  true
}

// What a layer needs before it's covered. A correction may leave either out.
pub data Needs { required: Bool?, inspected: Bool? }

// Returns the reply's status.
pub fn Model.correct(edit self, layer: Int, needs: Needs, is_manager: Bool) -> Int {
  required = needs.required else @is_required[layer]
  inspected = needs.inspected else @is_inspected[layer]
  if inspected and not required { return 400 }
  is_eased = (required, inspected) < (@is_required[layer], @is_inspected[layer])
  if is_eased and not is_manager { return 403 }

  before: Flags = (@is_required, @is_inspected)
  @is_required[layer] = required
  @is_inspected[layer] = inspected
  after: Flags = (@is_required, @is_inspected)
  if after != before {
    @corrections.push(Corrected { is_by_manager: is_manager, before, after })
  }

  200
}
