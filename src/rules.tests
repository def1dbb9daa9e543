expect Rule.parse("a = ^(<b)>a").symbols == [
  :stroke(:straight),
  :fork_start,
  :stroke(:left),
  :tip('b'),
  :fork_end,
  :stroke(:right),
  :tip('a'),
]

expect Rule.parse(" A=^ (< B)\t^a ").text() == "a = ^(<b)^a"
expect Rule.parse("c = (<(<)>)(>)").text() == "c = (<(<)>)(>)"

test "each mistake has its own message" {
  expect Rule.parse(each("", "a", "= ^", "ab = ^", "1 = ^", "é = ^")) fails :no_kind
  expect Rule.parse(each("a = |", "a = ^=", "a = ^é", "a = 2^")) fails :unknown_symbol
  expect Rule.parse(each("a = a^", "a = ^bc", "a = b(<)", "a = (<b^)")) fails :after_tip
  expect Rule.parse(each("a = ()", "a = (a)a", "a = ((<))")) fails :bare_fork
  expect Rule.parse(each("a = ^)", "a = )^(", "a = (<))")) fails :unopened_fork
  expect Rule.parse(each("a = (", "a = (<(>)")) fails :unclosed_fork
}

test "strokes and tips count toward the size, even in a rule that's never used" {
  expect Rules.new().size() == 0
  expect Rules.parse("a = ^(<b)^a").size() == 5
  expect Rules.parse("a = ^(<b)^a; z = (<)(>)").size() == 7
}

test "one line can hold a rule for every letter, and they all count" {
  each_rule = "abcdefghijklmnopqrstuvwxyz".char_list().map(kind => "{kind} = ^(<){kind}")
  rules = Rules.parse(each_rule.reversed().join(";"))
  expect rules.text() == each_rule.join("; ") and rules.size() == 26 * 3
}

test "a rule replaces the earlier one for its kind, and an empty one erases it" {
  var rules = Rules.parse("c = ^; a = ^c; b = <;")
  expect rules.text() == "a = ^c; b = <; c = ^"
  rules.write("a = >; b =; a = >>")
  expect rules.text() == "a = >>; c = ^"
}

test "a line with one bad rule changes nothing" {
  var rules = Rules.parse("a = ^")
  expect rules.write("a = <; b = (<") fails :unclosed_fork
  expect rules.text() == "a = ^"
}

// Returns what's left of the text after one tine, by the grammar as a player would describe it.
fn after_tine(text: Str) -> Str? {
  match text.get(0) {
    some('^' | '<' | '>') => after_tine(text[1..])
    some('a'..='z') => text[1..]
    some('(') => {
      if text.get(1) is not some('^' | '<' | '>') { return none }
      rest = try after_tine(text[1..])
      after_tine(try rest.strip_prefix(")"))
    }
    else => text
  }
}

test "every short rule is taken just if it fits the grammar, and is listed as it was typed" {
  var bodies: List<Text> = [""]
  for _ in 1..=6 {
    bodies = bodies.flat_map(body => "^<()b".char_list().map(char => "{body}{char}"))
    for body in bodies {
      line = "z = {body}"
      listed = Rule.parse(line).text() catch _ { "refused" }
      expect listed == if after_tine(body) == "" { line } else { "refused" }
    }
  }
}
