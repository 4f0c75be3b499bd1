import ./entries { entry, rect }
import ./history { Cover }

const whole = Rect { x: 0, y: 0, width: 400, height: 250 }

fn layers() -> List<Layer> {
  [Layer { name: "framing", required: false }, Layer { name: "pipes" }, Layer { name: "wires" }]
}

test "with no pictures, all of it is missing" {
  expect survey([], 1, whole).missing == [whole]
  expect not is_photographed([], layers(), whole)
  expect is_photographed([], layers()[..1], whole)
}

test "a gap of one millimeter between two pictures is found" {
  history = [entry(rect(0, 0, 200, 250), :pictured(1)), entry(rect(201, 0, 199, 250), :pictured(1))]
  expect survey(history, 1, whole).missing == [rect(200, 0, 1, 250)]
  expect not is_photographed(history, layers()[..2], whole)
  expect is_photographed(history, layers()[..2], rect(0, 0, 200, 250))
  expect not is_photographed(history, layers(), rect(0, 0, 200, 250))
}

test "a rework outdates earlier pictures only in its rectangle and its layers" {
  patch = rect(100, 100, 50, 50)
  var history: List<Entry> = [
    entry(whole, :pictured(1)),
    entry(whole, :pictured(2)),
    entry(patch, :reworked([2])),
  ]
  expect survey(history, 1, whole).documented == [whole]
  expect survey(history, 2, whole).missing == [patch]

  history.push(entry(patch, :pictured(2)))
  expect survey(history, 2, whole).documented == [whole]
  expect is_photographed(history, layers(), whole)
}

test "a reopening exposes a layer and those in front of it, and outdates nothing" {
  (left, right) = (rect(0, 0, 200, 250), rect(200, 0, 200, 250))
  history = [
    entry(left, :pictured(2)),
    entry(whole, :covered(Cover { depth: 3 })),
    entry(left, :reopened(2)),
  ]
  expect survey(history, 1, whole).missing_under_cover == [whole]
  expect survey(history, 2, whole) == Survey {
    documented: [left],
    missing: [right],
    missing_under_cover: [right],
    covered: [right],
  }
}
