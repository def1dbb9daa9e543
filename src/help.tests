import ./game { Game }
import ./growth { grow }
import ./model { Point }
import ./player { drawn, idle_answer, play }
import ./rules { Rules }

test "help lists every command, and fits the page" {
  expect play(["help"]).contains("\n  {each(Command.all).name} ")
  expect (play(["help"]) + "\n" + Game.new().welcome()).lines().all(line => line.size < 80)
}

test "help is how to play, and then a line for each thing that can be typed" {
  expect idle_answer(Game.new(), "help") == drawn([
    how_to_play,
    `  a = ^a    write a rule, or several with ; between them`,
    `  a =       erase a rule`,
    `  ; grow    end a line of rules with ; grow or ; year N, to try them at once`,
    `  grow      try your rules, year after year`,
    `  year N    show your antlers in year N, with their tips`,
    `  look      show the shed pairs and the stars again`,
    `  rules     list your rules`,
    `  clear     erase all your rules`,
    `  hint      get a hint, and then another`,
    `  herd      list the stags`,
    `  stag N    go to stag N`,
    `  next      go to the next stag that isn't solved`,
    `  wild N    meet wild stag N, from 1 to 9999`,
    `  make ...  make a stag from your rules, as in make leaning 3 5 The Thorn`,
    `  meet CODE meet a stag that somebody made`,
    `  help      explain the game`,
    `  quit      leave`,
  ])
}

test "the welcome leaves it to help to tell of ending a line with grow" {
  expect not Game.new().welcome().contains("; grow")
}

// The rules that the help gives as its example. Each has two spaces on either side of it.
fn example_in_help() -> Text {
  sentence = how_to_play.lines().first_where(line => line.starts_with("So  "))
    else panic("the help has an example")
  sentence.split_text("  ").filter(part => part.contains("=")).join("; ")
}

test "the help's example can be tried on a stag with the same upright stub" {
  expect play(["stag 3", example_in_help(), "year 2"]).lines()[0]
    == "Your year 2, with a letter at each tip of the right antler:"
}

// Reads what the help draws above a caption, which is centered under an upright stub.
fn drawing_in_help(caption: Str) -> Map<Point, Char> {
  lines = how_to_play.lines()
  below = lines.find_where(line => line.trim().starts_with("stub ")) else panic("it has captions")
  start = lines[below].find_bytes(caption) else panic("it has this caption")
  stub = start + caption.size / 2
  var marks = Map<Point, Char>(), row = 1
  while not lines[below - row].is_blank() {
    for across, char in lines[below - row].char_list() {
      if char != ' ' and (across - stub).abs() <= 6 { marks[(2 + across - stub, row)] = char }
    }

    row += 1
  }

  marks
}

test "each picture in the help is what the game grows from its rules, cell for cell" {
  (year, caption) = each((0, "stub"), (1, "year 1"), (2, "year 2"))
  growth = grow(:upright, Rules.parse(example_in_help()), year)
  var marks = Map<Point, Char>()
  for cell, heading in growth.antler.bone { marks[(cell.column, cell.row)] = heading.mark }
  for tip in growth.tips {
    ahead = tip.on.next(:straight).cell
    marks[(ahead.column, ahead.row)] = tip.kind
  }

  expect drawing_in_help(caption) == marks
  expect growth.crossings.is_empty()
}
