// Returns the answer to the last line.
fn play(lines: [Str]) -> Text {
  var game = Game.new(), answer = ""
  for line in lines { answer = game.answer(line) }
  answer
}

test "rules are listed with their size as they're written" {
  expect play(["a=^b", "B = ^"]) == "a = ^b; b = ^    (size 3 of 3)"
  expect play(["a=^b; b=^^a", " Rules "]) == "a = ^b; b = ^^a    (size 5 of 3, which is 2 too many)"
  expect play(["a=^b", each("clear", "a =")]) == "You have no rules. The allowance is 3."
}

test "a refused line says why, and changes nothing" {
  expect play(["a = (^"]) == "There's a ( with no ) after it.\nYour rules haven't changed."
  expect play(["dance"]).starts_with("That's neither a rule")
  expect play(["a = ^", each("a = <; b = |", "clear all", "a <"), "rules"]).starts_with("a = ^ ")
}

test "a mistake can be mended and grown again" {
  expect play(["a = ^^", "grow"]).starts_with("Year 2 goes wrong")
  expect play(["a = ^^", "grow", "a = ^^a", "grow"]).contains("holds up every star")
}

test "help lists every command, and fits the page" {
  expect play(["help"]).contains("\n  {each(Command.all).name} ")
  expect (play(["help"]) + "\n" + Game.new().welcome()).lines().all(line => line.size < 80)
}
