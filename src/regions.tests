import random
import ./geometry { total_area }

fn mark(x: Int, y: Int, width: Int, height: Int, is_on: Bool = true) -> Mark {
  Mark { area: Rect { x, y, width, height }, is_on }
}

const square = Rect { x: 0, y: 0, width: 1_000, height: 1_000 }

test "what was never marked is off" {
  expect divide([square], []) == Division { on: [], off: [square] }
}

test "the latest mark decides" {
  hole = mark(10, 10, 5, 5, false)
  division = divide([square], [mark(0, 0, 2_000, 2_000), hole])
  expect division.off == [hole.area] and total_area(division.on) == 1_000_000 - 25
  expect divide([square], [hole, mark(0, 0, 2_000, 2_000)]).on == [square]
}

test "in a mark's holes, the marks before it decide" {
  (left, hole) = (mark(0, 0, 500, 1_000), mark(400, 0, 200, 1_000).area)
  holed = Mark { area: square, is_on: true, holes: [hole, hole] }
  expect divide([square], [holed]).off == [hole]
  expect divide([square], [left, holed]).off == [mark(500, 0, 100, 1_000).area]
  expect divide([square], [holed, mark(400, 0, 200, 1_000)]).off == []
}

fn lattice(strips: Int) -> List<Mark> {
  List.filled_by(strips, i => mark(2 * i, 0, 1, 1_000))
    + List.filled_by(strips, i => mark(0, 2 * i, 1_000, 1))
}

test "a fine lattice is refused, unless less of it is asked about or it's been overwritten" {
  expect divide([square], lattice(90)).off.size == 90 * 90
  expect divide([square], lattice(500)) fails TooIntricate {}
  expect divide([Rect { ..square, width: 20 }], lattice(500)).off.size == 10 * 500
  expect divide([square], lattice(500) + [mark(0, 0, 1_000, 1_000)]).on == [square]
}

test "holes count toward the limit on pieces" {
  holed = Mark { area: square, is_on: true, holes: lattice(500).map(strip => strip.area) }
  expect divide([square], [holed]) fails TooIntricate {}
  expect divide([Rect { ..square, width: 20 }], [holed]).on.size == 10 * 500
}

test "a mark that's all hole makes no pieces" {
  voided = lattice(500).map(strip => Mark { ..strip, holes: [strip.area] })
  expect divide([square], voided) == Division { on: [], off: [square] }
}

test "tiles are joined back into one rectangle" {
  tiles = List.filled_by(16, i => mark(i % 4 * 250, i / 4 * 250, 250, 250))
  expect tidied(divide([square], tiles).on) == [square]
}

test "pieces that make no rectangle stay apart, from the bottom up" {
  (low, high) = (mark(5, 0, 5, 5).area, mark(0, 5, 10, 5).area)
  expect tidied([high, low]) == [low, high]
}

test "as many scattered pictures as a wall can hold aren't too intricate" {
  var rng = random.new(1), marks = List<Mark>()
  for i in 0..2_200 {
    (x, y) = (rng.below(29_000), rng.below(29_000))
    marks.push(mark(x, y, 400 + rng.below(800), 400 + rng.below(800), i % 10 != 0))
  }

  wall = Rect { x: 0, y: 0, width: 30_000, height: 30_000 }
  division = divide([wall], marks)
  expect total_area(division.on) + total_area(division.off) == wall.area()
}
