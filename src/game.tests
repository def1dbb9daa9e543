import ./command { Command }
import ./model { Draft }
import ./player { game_after, play }
import ./stags { herd }

test "rules are listed with their size as they're written" {
  expect play(["a=^b", "B = ^"]) == "a = ^b; b = ^    (size 3 of 3)"
  expect play(["a=^b; b=^^a", " Rules "]) == "a = ^b; b = ^^a    (size 5 of 3, which is 2 too many)"
  expect play(["a=^b", each("clear", "a =")]) == "You have no rules. The allowance is 3."
}

test "a refused line says why, and changes nothing" {
  expect play(["a = (^"]) == "There's a ( with no ) after it.\nYour rules haven't changed."
  expect play(["dance"]).starts_with("That's neither a rule")
  expect play(["a = ^", each("a = <; b = |", "clear all", "a <"), "rules"]).starts_with("a = ^ ")
}

test "each mistake in a rule has its own words, whether or not a command follows it" {
  (line, reason) = each(
    ("a = ^|", "After the equals sign, use only ^ < > ( ) and letters."),
    ("a = ^a^", "A tip ends its tine, so nothing can follow it. For a second tine, write (<b)a."),
    ("b = ^; a = (b)a", "A fork has to begin with a stroke, as in (<b)."),
    ("a = ^)", "There's a ) with no ( before it."),
  )

  typed = line + each("", "; grow")
  expect play(["a = ^a", typed]) == "{reason}\nYour rules haven't changed."
  expect play(["a = ^a", typed, "rules"]) == "a = ^a    (size 2 of 3)"
}

test "a mistake can be mended and grown again" {
  expect play(["a = ^^", "grow"]).starts_with("Year 2 goes wrong")
  expect play(["a = ^^", "grow", "a = ^^a", "grow"]).contains("holds up every star")
}

test "the game opens on the first puzzle, and look shows the current one again" {
  expect Game.new().welcome().contains(views.puzzle(herd[0]))

  number = each(1..=herd.size)
  expect play(["stag {number}", "look"]).ends_with(views.puzzle(herd[number - 1]))
}

test "each stag keeps his own rules" {
  expect play(["a = ^", "stag 2", "rules"]) == "You have no rules. The allowance is 6."
  expect play(["a = ^", "stag 2", "clear", "stag  1"]).ends_with("a = ^    (size 1 of 3)")
}

test "a stag's number has to be in range, and other commands take none" {
  line = each("stag", "stag 0", "stag 11", "stag -1", "stag two", "stag 99999999999999999999")
  expect play([line]) == "Type stag and a number from 1 to 10."
  for (name, operand) in [("grow", "3"), ("hint", "2"), ("clear", "all"), ("quit", "now")] {
    expect play(["{name} {operand}"]) == "Type {name} by itself."
  }
}

test "only a win marks a stag as solved, and next passes over him" {
  expect not play(["a = ^^", "grow", "a = ^^a; b = ^", "grow", "herd"]).contains("solved")
  expect play(["a = ^^a", "grow", "next", "herd"])
    .starts_with("   1  The Pricket  * solved\n>  2  The Comb\n")
  expect play(["a = ^^a", "grow", "stag 10", "next"]).starts_with("--- Stag 2 of 10: The Comb ---")
}

test "a stag isn't solved by rules that match his shed pairs, and then miss a star or cross" {
  (number, line, heading) = each(
    (8, "a = ^(<b)>^<a; b = ^b", "Year 5 goes wrong: every shed pair matches"),
    (9, "a = ^^(<<b)^a; b = ^b", "Year 4 goes wrong: the two antlers meet"),
  )

  var game = game_after(["stag {number}", line])
  answer = game.answer("grow")
  expect answer.starts_with(heading) and not answer.contains("Type next")
  expect not game.answer("herd").contains("solved")
}

test "the last win ends the story" {
  var game = Game.new()
  for index, stag in herd {
    _ = game.answer(stag.habits.text())
    expect game.answer("grow").ends_with(finale) == (index == herd.size - 1)
    expect (game.answer("next") == finale) == (index == herd.size - 1)
  }
}

test "hints come one at a time, and fit the page" {
  visit = "stag {each(1..=10)}"
  expect play([visit, "hint"]).lines().size == 1

  lines = play([visit, "hint", "hint", "hint"])
  expect lines.lines().size == 2 and lines.lines().all(line => line.size < 80)
}

test "each stag's hints are numbered, and start from his first" {
  first = "1/2 Follow the lowest tine from one year to the next. It has a tip of its own."
  second = "2/2 End the fork with a new letter, as in (<b), and give b a rule."
  expect play(["hint", "stag 4", "hint"]) == first
  expect play(["hint", "stag 4", "hint", "hint"]) == "{first}\n{second}"
}

test "a year shows the player's own antlers, right or wrong" {
  text = play(["a = >(<)a", "year 1"])
  expect text.contains("\n 9    ? . ?\n")
  expect text.contains("\n 3   |  .  |a\n 2   \\  .  /\n 1    | . |\n")
}

test "a tine that hangs beside the head is shown whole, with its letter beyond it" {
  lines = play(["stag 2", "a = >a", "year 3"]).lines().map(line => copy line.trim())
  expect lines.last_items(5)[..3].join("\n") == [`/\.---./\`, `| \o o/ |`, `(_)  a`].join("\n")
}

test "each of a stag's years can be shown, and no later one" {
  number = each(1..=herd.size)
  stag = herd[number - 1]
  var game = game_after(["stag {number}", stag.habits.text()])
  for year in 0..=stag.last_year {
    expect game.answer("year {year}") == views.one_year(stag, stag.habits, year)
  }

  expect game.answer("year {stag.last_year + 1}").ends_with("from 0 to {stag.last_year}.")
}

test "a year has to be one of the stag's, and the rules have to fit" {
  expect play([each("year", "year -1", "year 5", "year x")])
    == "Type year and a number from 0 to 4."
  expect play([each("year 0", "year 4")]).starts_with("Your year")
  expect play(["a = ^^^a", "year 1"]).starts_with("Your rules are over the allowance.")
}

test "a year after a crossing shows the crossing" {
  expect play(["a = <a", "year 4"]).starts_with("Your tines cross in year 2, at X")
}

type Small = Int where -1 <= it <= 11
type Position = Int where 0 <= it <= 20

type Typed =
  | rules([Draft; 3])
  | secret
  | mistyped(Draft, Position, Char)
  | command(Command, Small?)
  | anything(Text)

fn Typed.line(self, stag: Stag) -> Text {
  match self {
    :rules(drafts) => model.line_of(drafts.map(draft => draft.body()))
    :secret => stag.habits.text()
    :mistyped(draft, position, char) => {
      var line = "b = {draft.body()}"
      line.insert(position % (line.size + 1), "{char}")
      line
    }
    :command(command, some(number)) => "{command.name} {number}"
    :command(command, none) => command.name
    :anything(text) => text
  }
}

test "whatever is typed gets an answer that's safe to print, and can be grown" (
  session: List<Typed>,
) {
  var game = Game.new()
  for typed in session {
    for line in [typed.line(game.stag()), "grow", "year {game.stag().last_year}"] {
      answer = game.answer(line)
      expect not answer.is_blank() and answer.bytes.all(byte => byte is '\n' | ' '..='~')
    }
  }
}

// All that an answer may say of "your rules". `tried` is the game as it would be if the line's
// rules were kept, and only a remark that says "would" may go by it.
fn true_remarks(before: Game, tried: Game, after: Game) -> List<Text> {
  (stag, rules) = (after.stag(), after.attempt().rules)
  allowance = "the allowance is {stag.allowance}."
  var remarks: List<Text> = ["Your rules may have {stag.allowance} strokes and tips in all."]
  if after == before { remarks.push("Your rules haven't changed.") }
  if rules.size() > stag.allowance {
    remarks.push("Your rules are over the allowance. Shorten them first, or type grow.")
  }

  if judge(stag, rules) is :too_long {
    remarks.push(
      "Your rules match every shed pair, but their size is {rules.size()} and {allowance}"
    )
  }

  tried_size = tried.attempt().rules.size()
  if after == before and tried_size > stag.allowance {
    remarks.push("With this line your rules would have size {tried_size}, and {allowance}")
  }

  remarks
}

type Start = Int where 1 <= it <= 10

test "whatever an answer says of my rules is true of the rules that I'm left with" (
  start: Start,
  session: List<Typed>,
) {
  var game = game_after(["stag {start}"])
  for typed in session {
    line = typed.line(game.stag())
    var tried = copy game
    _ = tried.answer(line)
    for ending in ["", "; grow", "; grow 1", "; year 1", "; year 9", "; look"] {
      var after = copy game
      answer = after.answer(line + ending)
      if answer == help.page { continue }
      for remark in answer.lines().filter(text => text.lower_ascii().contains("your rules")) {
        expect true_remarks(game, tried, after).has(remark)
      }
    }

    game = tried
  }
}

type Letter = a | b | c
type Number = Int where 1 <= it <= 12

type Move =
  | write(Letter, Draft)
  | write_badly(Letter, Draft)
  | copy_secret
  | visit(Number)
  | grow
  | clear
  | hint
  | next
  | meet(Letter)

// The right side of the rule for each letter, and the rest of what's kept for one stag.
data Page { bodies: Map<Text, Text> = Map(), hints: Int = 0, is_solved: Bool = false }

fn Page.line(self) -> Text {
  @bodies
    .filter_map((letter, body) => if body == "" { none } else { "{letter} = {body}" })
    .sorted()
    .join("; ")
}

fn Page.listing(self, allowance: Int) -> Text {
  size = model.size_of(@bodies.values())
  if size == 0 { return "You have no rules. The allowance is {allowance}." }
  excess = if size > allowance { ", which is {size - allowance} too many" } else { "" }
  "{@line()}    (size {size} of {allowance}{excess})"
}

fn newcomer(letter: Letter) -> Stag {
  habits = herd[Int(letter)].habits
  Design {
    stub: herd[Int(letter)].stub,
    shed_years: 1,
    last_year: 3,
    name: letter.name,
    habits,
  }.stag()
}

test "a session agrees with a plain notebook, with a page for each stag" (moves: List<Move>) {
  var game = Game.new(), known = copy herd, pages = List.filled(herd.size, Page {}), current = 0
  for move in moves {
    stag = known[current]
    match move {
      :write(letter, draft) => {
        _ = game.answer("{letter.name} = {draft.body()}")
        pages[current].bodies[letter.name] = draft.body()
      }
      :write_badly(letter, draft) => {
        expect game.answer("{letter.name} = {draft.body()}; d = (").ends_with("haven't changed.")
      }
      :copy_secret => for rule in stag.habits.text().split_text("; ") {
        _ = game.answer(rule)
        pages[current].bodies[rule[..1]] = rule[4..]
      }
      :visit(number) if number > known.size => {
        expect game.answer("stag {number}") == "Type stag and a number from 1 to {known.size}."
      }
      :visit(number) => {
        expect game.answer("stag {number}").contains(views.puzzle(known[number - 1]))
        current = number - 1
      }
      :grow => {
        wins = judge(stag, Rules.parse(pages[current].line())) is :won
        expect game.answer("grow").contains("holds up every star") == wins
        if wins { pages[current].is_solved = true }
      }
      :clear => {
        _ = game.answer("clear")
        pages[current].bodies.clear()
      }
      :hint if current >= 10 => { expect game.answer("hint") == "He has no hints." }
      :hint => {
        pages[current].hints = min(pages[current].hints + 1, stag.hints.size)
        expect game.answer("hint").lines().map(line => copy line[4..])
          == stag.hints[..pages[current].hints]
      }
      :next => {
        _ = game.answer("next")
        order = List.filled_by(known.size, step => (current + 1 + step) % known.size)
        current = order.first_where(index => not pages[index].is_solved) else current
      }
      :meet(letter) => {
        met = newcomer(letter)
        expect game.answer("meet {code.encode(met)}").contains(views.puzzle(met))
        current = known.find_where(other => other.name == letter.name) else known.size
        if current == known.size {
          known.push(met)
          pages.push(Page {})
        }
      }
    }

    expect game.answer("rules") == pages[current].listing(known[current].allowance)
    lines = game.answer("herd")
    expect lines.lines().map(line => line.ends_with("solved")) == pages.map(page => page.is_solved)
    expect lines.lines().find_where(line => line.starts_with(">")) == current
  }
}
