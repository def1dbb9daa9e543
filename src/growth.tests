import ./model { Draft }

fn grown(line: Str, years: Int) -> Growth { grow(:upright, Rules.parse(line), years) }

fn kinds(growth: Growth) -> List<Kind> { growth.tips.map(tip => tip.kind) }

test "a new tip waits for the next year" {
  rules = "a = ^(>b)a; b = ^c; c = ^"
  expect kinds(grown(rules, 0)) == ['a'] and grown(rules, 0).antler.bone.size == 1
  expect kinds(grown(rules, 1)) == ['b', 'a'] and grown(rules, 1).antler.bone.size == 3
  expect kinds(grown(rules, 2)) == ['c', 'b', 'a'] and grown(rules, 2).antler.bone.size == 6
}

test "a tip with no rule stays as it is" {
  expect grown("a = >z", 5).tips
    == [Tip { kind: 'z', on: Stroke { cell: Cell { column: 3, row: 2 }, heading: :up_right } }]
}

test "two tines that reach one cell in the same year cross" {
  rules = "a = >(<b)>c; b = >>; c = <<"
  expect grown(rules, 1).crossings.is_empty()
  expect grown(rules, 2).crossings == [Cell { column: 5, row: 4 }]
}

test "a tine stops where it would cross, the others finish the year, and growth ends there" {
  growth = grown("a = (<^^b)>a", 4)
  expect growth.crossings == [Cell { column: 0, row: 3 }]
  expect kinds(growth) == ['a'] and growth.antler.bone.size == 3
}

test "a stopped tine stays stopped after a fork of its own, and its parent carries on" {
  growth = grown("a = <^(>b)>>c", 1)
  expect growth.crossings == [Cell { column: 0, row: 3 }]
  expect growth.tips.is_empty() and growth.antler.bone.size == 2

  forked = grown("a = (<^(>b)>>c)>(>)d", 1)
  expect forked.crossings == [Cell { column: 0, row: 3 }]
  expect kinds(forked) == ['d'] and forked.antler.bone.size == 4
}

fn point(cell: Cell) -> model.Point { (cell.column, cell.row) }

fn drawing(growth: Growth) -> Map<model.Point, Char> {
  Map.of_pairs(growth.antler.bone.map((cell, heading) => (point(cell), heading.mark)))
}

fn expect_same_as_model(stub: Stub, bodies: [Text]) {
  rules = Rules.parse(model.line_of(bodies))
  for year in 0..=6 {
    growth = grow(stub, rules, year)
    lines = model.lines_in_year(stub is :leaning, bodies, year)
    expect growth.year == year and growth.crossings.is_empty() == not model.has_crossing(lines)
    if growth.crossings.is_empty() {
      expect drawing(growth) == model.drawing(lines)
      continue
    }

    remains = model.remains_of_year(stub is :leaning, bodies, year)
    expect drawing(growth) == model.drawing(remains.lines)
    expect growth.crossings.map(point) == remains.stops
    expect growth.tips.map(tip => (Char(tip.kind), point(tip.on.cell))) == remains.tips
    expect grow(stub, rules, year + 1) == growth
    return
  }
}

test "growth agrees with the model" (stub: Stub, drafts: [Draft; 3]) {
  expect_same_as_model(stub, drafts.map(draft => draft.body()))
}

test "a tine that curls back on its own stub agrees with the model" {
  curl = each("^>>>>>>>", "^>>>^>>>", ">>>>>>>>", "^^>>>>>>", "^>>>>>>^", ">^>>>>>>")
  expect_same_as_model(each(Stub.all), ["{curl}b", each("^b", "<b", ">b")])
}
