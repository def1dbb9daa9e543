fn stroke(column: Int, row: Int, heading: Heading) -> Stroke {
  Stroke { cell: Cell { column, row }, heading }
}

fn antler_of(strokes: [Stroke]) -> Antler {
  var antler = Antler.new()
  for item in strokes { expect antler.add(item) }
  antler
}

test "a stroke can't end in a cell that has bone" {
  var antler = antler_of([stroke(5, 5, :up)])
  expect not antler.add(stroke(5, 5, each(Heading.all)))
  expect antler.mark_at(Cell { column: 5, row: 5 }) == '|'
}

test "diagonals can't make an X, whichever way they grew" {
  var antler = antler_of([each(stroke(6, 6, :up_right), stroke(5, 5, :down_left))])
  expect not antler.add(each(stroke(5, 6, :up_left), stroke(6, 5, :down_right)))
}

test "a diagonal can pass between two tines that aren't joined" {
  var antler = antler_of([stroke(5, 6, :up_right), stroke(6, 5, :up_right)])
  expect antler.add(stroke(6, 6, :up_right))
}

test "a tine can come up to the middle, but not reach it" {
  var antler = Antler.new()
  expect antler.add(stroke(1, 3, :up_left))
  expect not antler.add(stroke(0, 4, :up_left))
}

test "antlers look alike if each cell is drawn alike" {
  antler = antler_of([stroke(3, 3, :up), stroke(4, 4, :up_right)])
  expect antler.looks_like(antler_of([stroke(4, 4, :down_left), stroke(3, 3, :down)]))
  expect not antler.looks_like(antler_of([stroke(3, 3, :up), stroke(4, 4, :up)]))

  smaller = antler_of([stroke(3, 3, :up)])
  expect not antler.looks_like(smaller) and not smaller.looks_like(antler)
}
