expect Rule.parse("a = ^(<b)>a").symbols == [
  :stroke(:straight),
  :fork_start,
  :stroke(:left),
  :tip('b'),
  :fork_end,
  :stroke(:right),
  :tip('a'),
]

expect Rule.parse(" A=^ (< B)\t^a ").text() == "a = ^(<b)^a"
expect Rule.parse("c = (<(<)>)(>)").text() == "c = (<(<)>)(>)"

test "each mistake has its own message" {
  expect Rule.parse(each("", "a", "= ^", "ab = ^", "1 = ^", "é = ^")) fails :no_kind
  expect Rule.parse(each("a = |", "a = ^=", "a = ^é", "a = 2^")) fails :unknown_symbol
  expect Rule.parse(each("a = a^", "a = ^bc", "a = b(<)", "a = (<b^)")) fails :after_tip
  expect Rule.parse(each("a = ()", "a = (a)a", "a = ((<))")) fails :bare_fork
  expect Rule.parse(each("a = ^)", "a = )^(", "a = (<))")) fails :unopened_fork
  expect Rule.parse(each("a = (", "a = (<(>)")) fails :unclosed_fork
}

test "strokes and tips count toward the size, even in a rule that's never used" {
  expect Rules.new().size() == 0
  expect Rules.parse("a = ^(<b)^a").size() == 5
  expect Rules.parse("a = ^(<b)^a; z = (<)(>)").size() == 7
}

test "a rule replaces the earlier one for its kind, and an empty one erases it" {
  var rules = Rules.parse("c = ^; a = ^c; b = <;")
  expect rules.text() == "a = ^c; b = <; c = ^"
  rules.write("a = >; b =; a = >>")
  expect rules.text() == "a = >>; c = ^"
}

test "a line with one bad rule changes nothing" {
  var rules = Rules.parse("a = ^")
  expect rules.write("a = <; b = (<") fails :unclosed_fork
  expect rules.text() == "a = ^"
}
