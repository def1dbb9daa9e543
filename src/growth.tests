import ./model { Draft }

fn grown(line: Str, years: Int) -> Growth { grow(:upright, Rules.parse(line), years) }

fn kinds(growth: Growth) -> List<Kind> { growth.tips.map(tip => tip.kind) }

test "a new tip waits for the next year" {
  rules = "a = ^(>b)a; b = ^c; c = ^"
  expect kinds(grown(rules, 0)) == ['a'] and grown(rules, 0).antler.bone.size == 1
  expect kinds(grown(rules, 1)) == ['b', 'a'] and grown(rules, 1).antler.bone.size == 3
  expect kinds(grown(rules, 2)) == ['c', 'b', 'a'] and grown(rules, 2).antler.bone.size == 6
}

test "a tip with no rule stays as it is" {
  expect grown("a = >z", 5).tips
    == [Tip { kind: 'z', on: Stroke { cell: Cell { column: 3, row: 2 }, heading: :up_right } }]
}

test "two tines that reach one cell in the same year cross" {
  rules = "a = >(<b)>c; b = >>; c = <<"
  expect grown(rules, 1).crossings.is_empty()
  expect grown(rules, 2).crossings == [Cell { column: 5, row: 4 }]
}

test "a tine stops where it would cross, the others finish the year, and growth ends there" {
  growth = grown("a = (<^^b)>a", 4)
  expect growth.crossings == [Cell { column: 0, row: 3 }]
  expect kinds(growth) == ['a'] and growth.antler.bone.size == 3
}

fn expect_same_as_model(stub: Stub, bodies: [Text]) {
  rules = Rules.parse(model.line_of(bodies))
  for year in 0..=6 {
    growth = grow(stub, rules, year)
    lines = model.lines_in_year(stub is :leaning, bodies, year)
    expect growth.crossings.is_empty() == not model.has_crossing(lines)
    if not growth.crossings.is_empty() { return }

    marks = growth.antler.bone.map((cell, heading) => ((cell.column, cell.row), heading.mark))
    expect Map.of_pairs(marks) == model.drawing(lines)
  }
}

test "growth agrees with the model" (stub: Stub, drafts: [Draft; 3]) {
  expect_same_as_model(stub, drafts.map(draft => draft.body()))
}

test "a tine that curls back on its own stub agrees with the model" {
  curl = each("^>>>>>>>", "^>>>^>>>", ">>>>>>>>", "^^>>>>>>", "^>>>>>>^", ">^>>>>>>")
  expect_same_as_model(each(Stub.all), ["{curl}b", each("^b", "<b", ">b")])
}
