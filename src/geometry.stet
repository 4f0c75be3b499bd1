// Rectangles on the face of a wall, in whole millimeters from its bottom left corner.
import json { Json }

const max_mm = 1_000_000  // a kilometer

pub type Offset = Int where 0 <= it < max_mm
pub type Length = Int where 1 <= it <= max_mm

// The square millimeter whose bottom left corner is at (x, y).
pub data Spot { x: Int, y: Int }

pub data Rect { x: Offset, y: Offset, width: Length, height: Length }
  where x + width <= max_mm and y + height <= max_mm, "must end within a kilometer"

pub Rect is Json

pub fn Rect.right(self) -> Int { @x + @width }
pub fn Rect.top(self) -> Int { @y + @height }
pub fn Rect.area(self) -> Int { @width * @height }

// A rectangle has its left and bottom edges but not the other two, so neighbors share no spot.
pub fn Rect.has(self, spot: Spot) -> Bool {
  @x <= spot.x < @x + @width and @y <= spot.y < @y + @height
}

pub fn Rect.contains(self, inner: Rect) -> Bool {
  claim result
    == (@has(Spot { x: inner.x, y: inner.y })
      and @has(Spot { x: inner.x + inner.width - 1, y: inner.y + inner.height - 1 }))

  @x <= inner.x and inner.right() <= @right() and @y <= inner.y and inner.top() <= @top()
}

// How many of the rectangles have this spot. Claims count, so that they rule out overlaps too.
pub spec fn times_in(rects: [Rect], spot: Spot) -> Int { rects.count(rect => rect.has(spot)) }

// Use this in place of `not is_empty()` where a claim about spots depends on the answer.
pub fn has_any_spot(rects: [Rect]) -> Bool {
  claim result == any spot: Spot { times_in(rects, spot) > 0 }

  // The prover has to be shown a spot, and every rectangle has its own corner.
  prove if rects.first() is some(rect) { times_in(rects, Spot { x: rect.x, y: rect.y }) > 0 }
  not rects.is_empty()
}

pub spec fn area_of(rects: [Rect]) -> Int { rects.sum(rect => rect.area()) }

pub fn total_area(rects: [Rect]) -> Int {
  claim result == area_of(rects)

  rects.sum(rect => rect.area())
}

pub fn Rect.overlap(self, other: Rect) -> Rect? {
  claim every spot: Spot {
    (@has(spot) and other.has(spot)) == (result is some(both) and both.has(spot))
  }

  claim if result is some(both) { @contains(both) }

  (x, y) = (max(@x, other.x), max(@y, other.y))
  (right, top) = (min(@right(), other.right()), min(@top(), other.top()))
  if x >= right or y >= top { return none }
  Rect { x, y, width: right - x, height: top - y }
}

// Returns the frame around the hole: up to four pieces, of which the lowest and the highest run the
// full width.
pub fn Rect.without(self, hole: Rect) -> List<Rect> {
  require @contains(hole)
  claim every spot: Spot {
    times_in(result, spot) == Int(@has(spot) and not hole.has(spot))
  }

  claim area_of(result) == @area() - hole.area()

  var pieces = List<Rect>()
  if @y < hole.y { pieces.push(Rect { ..self, height: hole.y - @y }) }
  if @x < hole.x { pieces.push(Rect { ..hole, x: @x, width: hole.x - @x }) }
  if hole.right() < @right() {
    pieces.push(Rect { ..hole, x: hole.right(), width: @right() - hole.right() })
  }

  if hole.top() < @top() {
    pieces.push(Rect { ..self, y: hole.top(), height: @top() - hole.top() })
  }

  pieces
}

// Returns the two as one rectangle, if `next` shares the whole of this one's right or top edge.
pub fn Rect.joined_to(self, next: Rect) -> Rect? {
  claim if result is some(both) {
    every spot: Spot { Int(both.has(spot)) == Int(@has(spot)) + Int(next.has(spot)) }
  }

  claim if result is some(both) { both.area() == @area() + next.area() }

  if next.x == @right() and next.y == @y and next.height == @height {
    Rect { ..self, width: @width + next.width }
  } else if next.y == @top() and next.x == @x and next.width == @width {
    Rect { ..self, height: @height + next.height }
  } else {
    none
  }
}
