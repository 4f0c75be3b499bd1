import ./entries { rect }

test "rectangles that only touch don't overlap" {
  expect rect(0, 0, 10, 10).overlap(rect(10, 0, 10, 10)) is none
  expect rect(0, 0, 10, 10).overlap(rect(9, 9, 10, 10)) == rect(9, 9, 1, 1)
}

test "a hole leaves a frame" {
  whole = rect(0, 0, 10, 10)
  expect whole.without(whole).is_empty()
  expect whole.without(rect(0, 0, 4, 10)) == [rect(4, 0, 6, 10)]
  expect whole.without(rect(2, 3, 4, 5))
    == [rect(0, 0, 10, 3), rect(0, 3, 2, 5), rect(6, 3, 4, 5), rect(0, 8, 10, 2)]
}

test "a rectangle from outside has to have an area, and be in range" {
  expect json.try_decode<Rect>(`{"x":1,"y":2,"width":3,"height":4}`) == rect(1, 2, 3, 4)
  expect json.try_decode<Rect>(`{"x":1,"y":2,"width":0,"height":4}`) is none
  expect json.try_decode<Rect>(`{"x":-1,"y":2,"width":3,"height":4}`) is none
  expect json.try_decode<Rect>(`{"x":1,"y":2,"width":1000000,"height":4}`) is none
}
