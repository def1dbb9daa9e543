// These tests write rules and try them in one line, as a player does.
import ./game { Game }
import ./model { Draft }
import ./player { game_after, idle_answer, thorn }
import ./stags { herd }

const not_a_rule = "A rule starts with one letter and an equals sign, as in a = ^a."
const unclosed = "There's a ( with no ) after it."
const over_allowance = "Your rules are over the allowance. Shorten them first, or type grow."

fn too_large(size: Int, allowance: Int) -> Text {
  "With this line your rules would have size {size}, and the allowance is {allowance}.\n"
    + "Shorten them, or end the line with ; grow."
}

// Types the rules and the command on one line, which has to do just what they do on two.
fn try_at_once(edit game: Game, rules: Str, command: Str) -> Text {
  var twin = copy game
  listed = twin.answer(rules)
  shown = twin.answer(command)
  answer = game.answer("{rules};{command}")
  expect answer == "{listed}\n\n{shown}" and game == twin
  answer
}

fn expect_refusal(game: Game, line: Str, reason: Str) {
  expect idle_answer(game, line) == "{reason}\nYour rules haven't changed."
}

test "a line that ends in grow keeps its rules whatever they grow, and a win counts" {
  var game = Game.new()
  expect try_at_once(edit game, "a = ^a", " grow")
    .starts_with("a = ^a    (size 2 of 3)\n\nYear 1 goes wrong: that isn't the pair that he shed.")
  expect game.answer("rules") == "a = ^a    (size 2 of 3)"

  won = try_at_once(edit game, "a = ^^a", " grow")
  expect won.starts_with("a = ^^a    (size 3 of 3)\n\n    *   *\n")
  expect won.ends_with("holds up every star.\nType next to meet another stag.")
  expect game.answer("herd").starts_with(">  1  The Pricket  * solved\n")
}

test "the command uses the line's rules together with the earlier ones" {
  var game = game_after(["stag 4"])
  for (rules, command, start) in [
    ("a = ^(<b)^a; b = ^b", " year 2", "a = ^(<b)^a; b = ^b    (size 7 of 8)\n\nYour year 2,"),
    ("b = ^^b", " year 0", "a = ^(<b)^a; b = ^^b    (size 8 of 8)\n\nYour year 0,"),
    ("b = <b", " grow", "a = ^(<b)^a; b = <b    (size 7 of 8)\n\nYear 2 goes wrong"),
    ("b =", " grow", "a = ^(<b)^a    (size 5 of 8)\n\nYear 2 goes wrong"),
  ] {
    expect try_at_once(edit game, rules, command).starts_with(start)
  }

  expect game.answer("rules") == "a = ^(<b)^a    (size 5 of 8)"
}

test "the command is read as it would be on a line by itself" {
  var game = Game.new()
  expect try_at_once(edit game, "A=^^A", "\tGROW  ").contains("holds up every star")
  expect try_at_once(edit game, "a = ^a;", "year\t+02")
    .starts_with("a = ^a    (size 2 of 3)\n\nYour year 2,")
  expect try_at_once(edit game, "a =", " Year 4")
    .starts_with("You have no rules. The allowance is 3.\n\nYour year 4,")
}

test "rules that are too long for grow are kept" {
  var game = Game.new()
  listed = "a = ^^a; b = ^b    (size 5 of 3, which is 2 too many)"
  expect try_at_once(edit game, "a = ^^a; b = ^b", " grow")
    .starts_with("{listed}\n\nYour rules match every shed pair, but their size is 5 and")
  expect game.answer("rules") == listed and not game.answer("herd").contains("solved")
  expect try_at_once(edit game, "b =", " grow").contains("holds up every star")
  expect game.answer("herd").starts_with(">  1  The Pricket  * solved\n")
}

test "a stag who has joined the herd can be tried and solved in one line" {
  var game = game_after(["meet {thorn}"])
  expect try_at_once(edit game, "a = ^(<b)^a", " year 5")
    .starts_with("a = ^(<b)^a    (size 5 of 7)\n\nYour year 5,")
  expect try_at_once(edit game, "b = ^b", " grow").contains("Year 5. The Thorn lifts his head")
  expect game.answer("herd").ends_with("\n> 11  The Thorn  * solved")
}

test "only grow or year can be among rules, and only at the end" {
  game = game_after(["a = ^a"])
  for line in [
    "a = ^^a; look",
    "a = ^^a; quit",
    "a = ^^a; wild 1",
    "grow; a = ^^a",
    "a = ^^a; grow; year 2",
    "a = ^^a; grow;",
    "a = ^^a; grow = ^",
    "a = ^^a; year 2=",
    "a = ^^a; year2",
    "a = ^^a; g r o w",
  ] {
    expect_refusal(game, line, not_a_rule)
  }

  expect idle_answer(game, "; grow").starts_with("That's neither a rule")
  expect idle_answer(game, "make = ^^a; grow").starts_with("Type make, upright or leaning")
  expect idle_answer(game, "meet = ^^a; grow") == "That isn't a stag's code."
  expect idle_answer(game, "wild = ^^a; grow") == "Type wild and a number from 1 to 9999."
}

test "if the command is refused, none of the line's rules is written or erased" {
  game = game_after(["a = ^; b = ^"])
  expect_refusal(game, "a = ^^a; b =; grow 3", "Type grow by itself.")
  for command in ["year", "year -1", "year 5", "year x", "year 1 2"] {
    expect_refusal(game, "a = ^^a; b =; {command}", "Type year and a number from 0 to 4.")
  }
}

test "year goes by the size of all the rules, once the line's are written" {
  expect_refusal(game_after(["a = ^^a"]), each("b = ^; year 1", "b = ^; year 5"), too_large(4, 3))

  var game = game_after(["a = ^^^a"])
  expect try_at_once(edit game, "a = ^a", " year 1").contains("Your year 1,")
}

test "a line that's too large for year is told its own size, and can be sent to grow instead" {
  var game = game_after(["a = ^^a"])
  expect_refusal(game, "a = ^^^a; year 1", too_large(4, 3))
  expect idle_answer(game, "rules") == "a = ^^a    (size 3 of 3)"
  expect try_at_once(edit game, "a = ^^^a", " grow").contains("1 cell too many")
  expect idle_answer(game, "year 1") == over_allowance
}

test "the size that a line is told counts the rules that it leaves alone" {
  var game = game_after(["stag 4", "a = ^(<b)^a; b = ^b"])
  expect_refusal(game, "c = ^^^^; year 9", too_large(11, 8))
  expect try_at_once(edit game, "b = ^^b", " year 2").contains("Your year 2,")
  expect_refusal(game, "b = ^c; year 9", "Type year and a number from 0 to 6.")
  expect idle_answer(game, "rules") == "a = ^(<b)^a; b = ^^b    (size 8 of 8)"
}

test "a mistake in a rule comes first, and the earlier rules aren't grown" {
  command = each("grow", "grow 3", "year 1", "year 5")
  expect_refusal(game_after([each("a = ^^a", "a = ^^^a")]), "a = ^(<^; {command}", unclosed)
}

table Blank       | text: Str {
  nothing         | ""
  space           | " "
  tab             | "\t"
  carriage_return | "\r"
  wide_space      | "\u{2003}"
}

table Word | text: Str {
  grow     | "grow"
  year     | "Year"
  look     | "look"
}

type Number = Int where -1 <= it <= 9
type Position = Int where 0 <= it <= 9
type Written = secret | drafts([Draft; 2]) | erased | unclosed

fn Written.text(self, stag: Position) -> Text {
  match self {
    :secret => herd[stag].habits.text()
    :drafts(drafts) => model.line_of(drafts.map(draft => draft.body()))
    :erased => "a =; b ="
    :unclosed => "a = ^; b = (<"
  }
}

data Line { written: Written, word: Word, number: Number?, blanks: [Blank; 3] }

fn Line.command(self) -> Text {
  operand = if @number is some(number) { "{@blanks[1].text}{number}" } else { "" }
  "{@blanks[0].text}{@word.text}{operand}{@blanks[2].text}"
}

// Counts the strokes and tips in a list of rules. Each rule's own letter comes with an equals sign.
fn size_in(listed: Str) -> Int {
  (rules, _) = listed.cut_text("(size ")
  rules.bytes.count(byte => byte is '^' | '<' | '>' | 'a'..='z') - rules.count("=")
}

test "one line does all that two would, or nothing if either would be refused" (
  stag: Position,
  lines: List<Line>,
) {
  var game = game_after(["stag {stag + 1}"])
  for line in lines {
    (rules, command) = (line.written.text(stag), line.command())
    var twin = copy game
    listed = twin.answer(rules)
    shown = twin.answer(command)
    reason: Text? = if line.written is :unclosed {
      unclosed
    } else if line.word is :look or shown.starts_with("That's neither") {
      not_a_rule
    } else if shown == over_allowance {
      too_large(size_in(listed), herd[stag].allowance)
    } else if shown.starts_with("Type ") {
      shown
    } else {
      none
    }

    match reason {
      some(expected) => expect_refusal(game, "{rules};{command}", expected)
      none => { _ = try_at_once(edit game, rules, command) }
    }
  }
}
