test "turns wrap around the circle" {
  expect Heading.up.turned(:left) == :up_left
  expect Heading.up_left.turned(:right) == :up
  expect Heading.up_right.turned(:straight) == :up_right
}

test "a stroke starts where the one before it ends" {
  stroke = Stroke { cell: Cell { column: 3, row: 4 }, heading: each(Heading.all) }
  expect stroke.next(each(Turn.all)).start() == stroke.cell
}
