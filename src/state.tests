// These tests break each rule in src/state_rules.stet on purpose, table by table. The routes never
// do, so nothing else would notice if a rule were weakened or removed.

import ./drawing { Layer }
import ./entries { entry, rect }
import ./history { Cover, Event, Rejection, Signoff }

// Returns whether the rules let `user_id` make this edit, starting from a State with one site,
// whose manager is Ann, crew Bo, inspector Ida and owner Oz. Its spare wall has been corrected.
fn is_allowed(user_id: Str, make_edit: fn(edit State)) -> Bool {
  var before = State {}
  add_site(edit before, "elm")
  add_person(edit before, "bo", :crew)
  add_person(edit before, "ida", :inspector)
  add_person(edit before, "oz", :owner)
  add_wall(edit before, "hall")
  add_wall(edit before, "spare")
  add_correction(edit before, "spare", 1, renaming)
  add_entry(edit before, 1)
  var after = copy before, tx = saved_state.fake_tx(user_id, Moment.epoch())
  make_edit(edit after)
  saved_state.run_rules(before, after, edit tx)
  tx.broken_rule is none
}

fn add_site(edit state: State, id: Str) {
  state.sites.put(id, Private(id, Site { name: "Site", started_by: "ann" }))
  state.put_person(id, "ann", Person { name: "ann", role: :manager })
}

fn add_person(edit state: State, name: Str, role: Role) {
  state.put_person("elm", name, Person { name, role })
}

const pipes = Layer { name: "pipes" }
const wires = Layer { name: "wires", inspected: true }
const plain_wall = Wall { name: "Wall", width: 10, height: 10, layers: [pipes, wires] }

fn add_wall(edit state: State, id: Str, wall: Wall = plain_wall, owner: Str = "elm") {
  state.walls.put(("elm", id), Private(owner, wall))
}

const renaming = SavedCorrection {
  by: "bo",
  recorded_at: Moment.epoch(),
  before: plain_wall,
  after: Wall { ..plain_wall, name: "Hall" },
}

fn add_correction(
  edit state: State,
  wall: Str,
  number: Int,
  record: SavedCorrection,
  owner: Str = "elm",
) {
  state.corrections.put(("elm", wall, number), Private(owner, record))
}

fn numbered(number: Int, event: Event = :reopened(0)) -> Entry {
  Entry { ..entry(rect(0, 0, 1, 1), event), number }
}

fn add_entry(edit state: State, number: Int, event: Event = :reopened(0)) {
  state.entries.put(("elm", "hall", number), Private("elm", numbered(number, event)))
}

fn add_picture(edit state: State, number: Int, owner: Str = "elm") {
  picture = Picture { file: attachments.fake_file(), media_type: "image/png" }
  state.pictures.put(("elm", "hall", number), Private(owner, picture))
}

fn may_correct(user_id: Str, wall: Wall) -> Bool {
  is_allowed(user_id, state => {
    add_wall(edit state, "hall", wall)
    add_correction(edit state, "hall", 1, SavedCorrection { ..renaming, by: user_id, after: wall })
  })
}

// Bo renames the wall as `renaming` says, and saves this record of it.
fn may_record(wall: Str, number: Int, record: SavedCorrection, owner: Str = "elm") -> Bool {
  is_allowed("bo", state => {
    add_wall(edit state, wall, renaming.after)
    add_correction(edit state, wall, number, record, owner)
  })
}

test "a site is never removed" {
  expect is_allowed("ann", state => add_site(edit state, "oak"))
  expect not is_allowed("ann", state => state.sites.remove("elm"))
}

test "a member starts at most 100 sites" {
  expect is_allowed("ann", state => for i in 0..99 { add_site(edit state, "{i}") })
  expect not is_allowed("ann", state => for i in 0..100 { add_site(edit state, "{i}") })
}

test "only a manager chooses a site's people" {
  expect is_allowed("ann", state => add_person(edit state, "cy", :owner))
  expect is_allowed("bo", state => state.remove_person("elm", "bo"))
  expect not is_allowed("bo", state => add_person(edit state, "bo", :manager))
  expect not is_allowed("cy", state => add_person(edit state, "cy", :owner))
  expect not is_allowed("cy", state => state.remove_person("elm", "bo"))
}

test "a site has a manager" {
  expect not is_allowed("ann", state => state.remove_person("elm", "ann"))
  expect not is_allowed("ann", state => add_person(edit state, "ann", :owner))
}

test "a site has at most 1,000 people" {
  expect is_allowed("ann", state => for i in 0..996 { add_person(edit state, "{i}", :crew) })
  expect not is_allowed("ann", state => for i in 0..997 { add_person(edit state, "{i}", :crew) })
}

test "only crew and managers add walls, and nobody removes one that has a history" {
  expect is_allowed("bo", state => add_wall(edit state, "bath"))
  expect not is_allowed(each("cy", "ida", "oz", ""), state => add_wall(edit state, "bath"))
  expect not is_allowed("ann", state => state.walls.remove(("elm", "hall")))
}

test "a wall changes only with a true record of who changed it, and how" {
  expect may_record("hall", 1, renaming) and may_record("spare", 2, renaming)
  expect not is_allowed("bo", state => add_wall(edit state, "hall", renaming.after))
  expect not may_record("hall", each(0, 2), renaming)
  expect not may_record("hall", 1, renaming, owner: "oak")

  other = Wall { ..plain_wall, name: "Bath" }
  untrue = [
    SavedCorrection { ..renaming, by: "ann" },
    SavedCorrection { ..renaming, recorded_at: Moment.epoch() + 1s },
    SavedCorrection { ..renaming, before: other },
    SavedCorrection { ..renaming, after: other },
  ]
  for record in untrue { expect not may_record("hall", 1, record) }
}

test "only crew and managers correct a wall" {
  renamed = Wall { ..plain_wall, name: "Hall" }
  expect may_correct(each("ann", "bo"), renamed)
  expect not may_correct(each("cy", "ida", "oz", ""), renamed)
}

test "a wall keeps its size, and its layers' names and order" {
  expect not may_correct("ann", Wall { ..plain_wall, width: 20 })
  expect not may_correct("ann", Wall { ..plain_wall, height: 20 })

  gas = Layer { name: "gas" }
  layers: List<Layer> = each([gas, wires], [wires, pipes], [pipes], [pipes, wires, gas])
  expect not may_correct("ann", Wall { ..plain_wall, layers })
}

test "only a manager stops a layer being required or inspected" {
  expect may_correct("bo", Wall {
    ..plain_wall,
    layers: [Layer { ..pipes, inspected: true }, wires],
  })

  layers: List<Layer> =
    each([Layer { ..pipes, required: false }, wires], [pipes, Layer { ..wires, inspected: false }])
  expect may_correct("ann", Wall { ..plain_wall, layers })
  expect not may_correct("bo", Wall { ..plain_wall, layers })
}

test "only a manager removes a wall" {
  expect is_allowed("ann", state => state.walls.remove(("elm", "spare")))
  expect not is_allowed(
    each("bo", "cy", "ida", "oz", ""),
    state => state.walls.remove(("elm", "spare")),
  )
}

test "a site has at most 10,000 walls" {
  expect is_allowed("bo", state => for i in 0..9_998 { add_wall(edit state, "{i}") })
  expect not is_allowed("bo", state => for i in 0..9_999 { add_wall(edit state, "{i}") })
}

test "a correction is saved only as its wall changes, and just once" {
  expect not is_allowed(
    "bo",
    state => add_correction(edit state, each("hall", "bath"), 1, renaming),
  )
  expect not may_record("bath", 1, renaming)
  expect not is_allowed("bo", state => {
    add_wall(edit state, "hall", renaming.after)
    for number in [1, 2] { add_correction(edit state, "hall", number, renaming) }
  })
}

test "a correction is never changed, and is removed only if its wall is" {
  blamed = SavedCorrection { ..renaming, by: "ann" }
  expect not is_allowed("ann", state => add_correction(edit state, "spare", 1, blamed))
  expect not is_allowed("ann", state => state.corrections.remove(("elm", "spare", 1)))
  expect is_allowed("ann", state => {
    state.walls.remove(("elm", "spare"))
    state.corrections.remove(("elm", "spare", 1))
  })
}

test "only crew and managers add work, and nobody changes or removes an entry" {
  expect is_allowed("bo", state => add_entry(edit state, 2))
  expect not is_allowed(each("cy", "ida", "oz", ""), state => add_entry(edit state, 2))
  expect not is_allowed("ann", state => add_entry(edit state, 1, :reopened(1)))
  expect not is_allowed("ann", state => state.entries.remove(("elm", "hall", 1)))
}

test "only crew, managers and inspectors reject a picture" {
  rejected: Event = :rejected(Rejection { picture: 1, layer: 0, reason: "Blurred" })
  expect is_allowed(each("ann", "bo", "ida"), state => add_entry(edit state, 2, rejected))
  expect not is_allowed(each("cy", "oz", ""), state => add_entry(edit state, 2, rejected))
}

test "only an inspector signs off" {
  signed: Event = :signed_off(Signoff { layers: [0], seen: 1 })
  expect is_allowed("ida", state => add_entry(edit state, 2, signed))
  expect not is_allowed(
    each("ann", "bo", "cy", "oz", ""),
    state => add_entry(edit state, 2, signed),
  )
}

test "a wall has at most 2,200 entries" {
  expect is_allowed("bo", state => for i in 2..=2_200 { add_entry(edit state, i) })
  expect not is_allowed("bo", state => for i in 2..=2_201 { add_entry(edit state, i) })
}

test "only a manager waives pictures or sign-offs" {
  waived: Event = :covered(Cover { depth: 1, waiver: "Rain" })
  expect is_allowed("ann", state => add_entry(edit state, 2, waived))
  expect not is_allowed("bo", state => add_entry(edit state, 2, waived))
  expect is_allowed("bo", state => add_entry(edit state, 2, :covered(Cover { depth: 0 })))
}

test "an entry is the next on its wall" {
  expect not is_allowed("bo", state => add_entry(edit state, each(0, 3)))
  expect not is_allowed(
    "bo",
    state => state.entries.put(("elm", "hall", 2), Private("elm", numbered(1))),
  )
  expect not is_allowed(
    "bo",
    state => state.entries.put(("elm", "bath", 1), Private("elm", numbered(1))),
  )
}

test "a picture is only saved along with its entry" {
  expect is_allowed("bo", state => {
    add_entry(edit state, 2, :pictured(0))
    add_picture(edit state, 2)
  })

  expect not is_allowed("bo", state => {
    add_entry(edit state, 2)
    add_picture(edit state, 2)
  })

  expect not is_allowed("bo", state => add_picture(edit state, 1))
  expect not is_allowed("bo", state => add_picture(edit state, 2))
  expect not is_allowed("bo", state => add_entry(edit state, 2, :pictured(0)))
}

test "a row belongs to the site that it's stored under" {
  site = Site { name: "Site", started_by: "ann" }
  expect not is_allowed("ann", state => state.sites.put("ash", Private("oak", site)))
  expect not is_allowed("bo", state => add_wall(edit state, "bath", owner: "oak"))
  expect not is_allowed(
    "bo",
    state => state.entries.put(("elm", "hall", 2), Private("oak", numbered(2))),
  )
  expect not is_allowed("bo", state => {
    add_entry(edit state, 2, :pictured(0))
    add_picture(edit state, 2, owner: "oak")
  })
}
