// Divides part of a wall by a sequence of marks, in which the latest mark on a spot decides. A
// region is a list of rectangles that don't overlap.
import ./geometry { Rect, Spot, area_of, times_in }

// Marks that cross can make as many pieces as the square of their number. This bounds the work, and
// the size of a reply.
const max_pieces = 20_000

// Turns something on or off throughout an area, except in its holes, where earlier marks decide.
pub data Mark { area: Rect, is_on: Bool, holes: List<Rect> = [] }

pub spec fn Mark.reaches(self, spot: Spot) -> Bool {
  @area.has(spot) and every hole in @holes { not hole.has(spot) }
}

pub spec fn is_on(marks: [Mark], spot: Spot) -> Bool {
  last = marks.last() else return false
  if last.reaches(spot) { last.is_on } else { is_on(marks[..marks.size - 1], spot) }
}

pub data Division { on: List<Rect>, off: List<Rect> }

pub data TooIntricate {}

pub fn divide(region: [Rect], marks: [Mark]) -> Division {
  claim if succeeds {
    every spot: Spot {
      times_in(result.on, spot) == if is_on(marks, spot) { times_in(region, spot) } else { 0 }
    }
  }

  claim if succeeds {
    every spot: Spot {
      times_in(result.off, spot) == if is_on(marks, spot) { 0 } else { times_in(region, spot) }
    }
  }

  claim if succeeds { area_of(result.on) + area_of(result.off) == area_of(region) }

  // Going from the latest mark to the first, what's been overwritten never has to be cut up.
  var on = List<Rect>(), off = List<Rect>(), undecided = copy region
  var tidy_above = 64
  for at, mark in reverse marks {
    invariant area_of(on) + area_of(off) + area_of(undecided) == area_of(region)
    invariant every spot: Spot {
      times_in(on, spot) + times_in(off, spot) + times_in(undecided, spot) == times_in(region, spot)
    }

    invariant every spot: Spot {
      times_in(on, spot) + (if is_on(marks[..at], spot) { times_in(undecided, spot) } else { 0 })
        == if is_on(marks, spot) { times_in(region, spot) } else { 0 }
    }

    marked = tidied(take_marked(edit undecided, mark))
    if mark.is_on { on.extend(marked) } else { off.extend(marked) }
    keep_small(edit undecided, edit tidy_above, on.size + off.size)
  }

  Division { on, off: off + undecided }
}

// Tidies what's left of a region each time that it has doubled, and fails if there are too many
// pieces in all. Left alone, scattered cuts would slice the space between them into ever thinner
// strips.
pub fn keep_small(edit undecided: List<Rect>, edit tidy_above: Int, decided_pieces: Int) {
  claim every spot: Spot { times_in(undecided, spot) == times_in(old undecided, spot) }
  claim area_of(undecided) == area_of(old undecided)

  if undecided.size > tidy_above {
    undecided = tidied(undecided)
    tidy_above = 2 * undecided.size + 64
  }

  if decided_pieces + undecided.size > max_pieces { fail TooIntricate {} }
}

// Removes what the mark reaches from the region, and returns it.
fn take_marked(edit region: List<Rect>, mark: Mark) -> List<Rect> {
  claim if succeeds {
    every spot: Spot {
      times_in(result, spot) == (if mark.reaches(spot) { times_in(old region, spot) } else { 0 })
        and times_in(result, spot) + times_in(region, spot) == times_in(old region, spot)
    }
  }

  claim if succeeds { area_of(result) + area_of(region) == area_of(old region) }

  // A picture that's wholly rejected would otherwise cut up the region for nothing.
  if mark.holes.any(hole => hole.contains(mark.area)) { return [] }

  inside = cut_out(edit region, mark.area)
  if inside.is_empty() or mark.holes.is_empty() { return inside }

  // allow(may-not-terminate): these marks have no holes, so this goes only one level down.
  holed = divide(inside, marks_on(mark.holes))
  region.extend(holed.on)
  holed.off
}

fn marks_on(areas: [Rect]) -> List<Mark> {
  claim every spot: Spot {
    is_on(result, spot) == any area in areas { area.has(spot) }
  }

  var marks = List<Mark>()
  for area in areas { marks.push(Mark { area, is_on: true }) }
  marks
}

// Removes the hole from the region, and returns what was removed.
pub fn cut_out(edit region: List<Rect>, hole: Rect) -> List<Rect> {
  claim every spot: Spot {
    times_in(result, spot) == if hole.has(spot) { times_in(old region, spot) } else { 0 }
  }

  claim every spot: Spot {
    times_in(region, spot) == if hole.has(spot) { 0 } else { times_in(old region, spot) }
  }

  claim area_of(result) + area_of(region) == area_of(old region)

  if region.all(rect => rect.overlap(hole) is none) { return [] }

  var kept = List<Rect>(), removed = List<Rect>()
  for at, rect in region {
    invariant area_of(removed) + area_of(kept) == area_of(region[..at])
    invariant every spot: Spot {
      times_in(removed, spot) == if hole.has(spot) { times_in(region[..at], spot) } else { 0 }
    }

    invariant every spot: Spot {
      times_in(kept, spot) == if hole.has(spot) { 0 } else { times_in(region[..at], spot) }
    }

    if rect.overlap(hole) is some(both) {
      removed.push(both)
      kept.extend(rect.without(both))
    } else {
      kept.push(rect)
    }
  }

  region = kept
  removed
}

// Returns the same region in fewer pieces, though not always the fewest, from the bottom up and
// then from left to right.
pub fn tidied(region: [Rect]) -> List<Rect> {
  claim every spot: Spot { times_in(result, spot) == times_in(region, spot) }
  claim area_of(result) == area_of(region)

  rows = join_neighbors(region.sorted_by(rect => (rect.y, rect.height, rect.x)))
  columns = join_neighbors(rows.sorted_by(rect => (rect.x, rect.width, rect.y)))
  columns.sorted_by(rect => (rect.y, rect.x))
}

fn join_neighbors(rects: [Rect]) -> List<Rect> {
  claim every spot: Spot { times_in(result, spot) == times_in(rects, spot) }
  claim area_of(result) == area_of(rects)

  var joined = List<Rect>()
  for rect in rects {
    if joined.last()?.joined_to(rect) is some(both) {
      joined[joined.size - 1] = both
    } else {
      joined.push(rect)
    }
  }

  joined
}
