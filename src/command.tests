import ./player { play }
import ./rules { Rules }
import ./stags { herd }
import ./views

test "a tab can follow a command's name" {
  expect play(["stag\t2"]).starts_with("--- Stag 2 of 10: The Comb ---")
  expect play(["look\tx"]) == "Type look by itself."
  expect play(["stag\t2", "year\t 0"]) == views.one_year(herd[1], Rules.new(), 0)
  expect play(["stag\t2", "year\t9"]) == "Type year and a number from 0 to 5."
}

table Gap | text: Str {
  nothing | ""
  space   | " "
  tab     | "\t"
  mixed   | "\t \t"
}

test "anywhere in any command, a tab does what a space does" (gaps: [Gap; 4]) {
  for command in Command.all {
    for (first, second) in [("", ""), ("2", ""), ("x", ""), ("1", "0")] {
      line = "{gaps[0].text}{command.name}{gaps[1].text}{first}{gaps[2].text}{second}{gaps[3].text}"
      expect play([line]) == play([line.split('\t').list().join(" ")])
    }
  }
}
