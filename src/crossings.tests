// These tests follow an answer's directions to a crossing, as a player does.
import ./game { Game }

fn answer_to(lines: [Str]) -> Text {
  var game = Game.new(), answer = ""
  for line in lines { answer = game.answer(line) }
  answer
}

// Returns the answer's first line, and how many X's are drawn below it.
fn heading_and_marks(lines: [Str]) -> (Text, Int) {
  answer = answer_to(lines)
  heading = answer.lines()[0]
  (heading, answer.count("X") - heading.count("X"))
}

fn straight(cells: Int) -> Text { "^".repeat(cells) }

test "year and make say so when the antlers meet above the picture" {
  rules = "a = {straight(12)}<a"
  expect heading_and_marks(["stag 7", rules, each("year 3", "year 5")])
    == ("Your tines cross in year 3, out of the picture, and nothing grows after that:", 0)
  expect heading_and_marks(["stag 7", rules, "make leaning 2 4 Hoop"])
    == ("Year 3 goes wrong: the two antlers meet at row 39, column 0, out of the picture.", 0)
}

test "grow says so when tines cross beyond the picture's last row" {
  expect heading_and_marks(["stag 10", "a = {straight(40)}(<)<", "grow"])
    == ("Year 1 goes wrong: tines cross at row 42, column 42, out of the picture.", 0)
  expect heading_and_marks(["a = {straight(34)}(^)^", "grow"])
    == ("Year 1 goes wrong: tines cross at row 36, column 2, marked X.", 2)
  expect heading_and_marks(["a = {straight(35)}(^)^", "grow"])
    == ("Year 1 goes wrong: tines cross at row 37, column 2, out of the picture.", 0)
}

test "grow goes by the crossing that it names, and not by another in the picture" {
  expect heading_and_marks(["a = ({straight(40)}(^)^)(>)>", "grow"])
    == ("Year 1 goes wrong: tines cross at row 42, column 2, out of the picture.", 2)
  expect heading_and_marks(["a = (>)(>){straight(40)}(^)^", "grow"])
    == ("Year 1 goes wrong: tines cross at row 2, column 3, marked X.", 2)
}
