// These tests follow an answer's directions to a crossing, as a player does.
import ./growth { Stub }
import ./model { Draft, Point, Remains }
import ./player { play, read_chart }
import ./rules { Rules }
import ./stags { herd }
import ./views

// Returns the answer's first line, and how many X's are drawn below it.
fn heading_and_marks(lines: [Str]) -> (Text, Int) {
  answer = play(lines)
  heading = answer.lines()[0]
  (heading, answer.count("X") - heading.count("X"))
}

fn straight(cells: Int) -> Text { "^".repeat(cells) }

test "year and make say so when the antlers meet above the picture" {
  rules = "a = {straight(12)}<a"
  expect heading_and_marks(["stag 7", rules, each("year 3", "year 5")])
    == ("Your tines cross in year 3, out of the picture, and nothing grows after that:", 0)
  expect heading_and_marks(["stag 7", rules, "make leaning 2 4 Hoop"])
    == ("Year 3 goes wrong: the two antlers meet at row 39, column 0, out of the picture.", 0)
}

test "grow says so when tines cross beyond the picture's last row" {
  expect heading_and_marks(["stag 10", "a = {straight(40)}(<)<", "grow"])
    == ("Year 1 goes wrong: tines cross at row 42, column 42, out of the picture.", 0)
  expect heading_and_marks(["a = {straight(34)}(^)^", "grow"])
    == ("Year 1 goes wrong: tines cross at row 36, column 2, marked X.", 2)
  expect heading_and_marks(["a = {straight(35)}(^)^", "grow"])
    == ("Year 1 goes wrong: tines cross at row 37, column 2, out of the picture.", 0)
}

test "grow goes by the crossing that it names, and not by another in the picture" {
  expect heading_and_marks(["a = ({straight(40)}(^)^)(>)>", "grow"])
    == ("Year 1 goes wrong: tines cross at row 42, column 2, out of the picture.", 2)
  expect heading_and_marks(["a = (>)(>){straight(40)}(^)^", "grow"])
    == ("Year 1 goes wrong: tines cross at row 2, column 3, marked X.", 2)
}

// Returns the first year in which the model's tines cross, and what's left of that year.
fn first_crossing(leans: Bool, bodies: [Text]) -> (Int, Remains) {
  for year in 1..=8 {
    remains = model.remains_of_year(leans, bodies, year)
    if not remains.stops.is_empty() { return (year, remains) }
  }

  panic("the answer told of a crossing")
}

// Returns the cell of each X below the heading. The last picture is centered over its caption, and
// ends with the muzzle or whatever hangs lower.
fn marked_in_gallery(lines: [Str], remains: Remains) -> List<Point> {
  var bottom = -2
  for (column, row) in remains.lines.map(line => line.to) + remains.stops {
    if column <= 36 and row >= -36 { bottom = min(bottom, row) }
  }

  middle = lines[lines.size - 1].size - "your year N".size / 2 - 1
  row_zero = lines.size - 2 + bottom
  var cells = List<Point>()
  for y in 1..lines.size {
    for x, char in lines[y].char_list() {
      if char == 'X' { cells.push((x - middle, row_zero - y)) }
    }
  }

  cells
}

// An answer that tells of a crossing sends the player to an X if it's drawn there, and else says
// that it's out of the picture. No other answer speaks of an X.
fn expect_true_directions(answer: Str, leans: Bool, bodies: [Text]) {
  lines = answer.lines()
  heading = lines[0]
  if not heading.contains("tines cross") and not heading.contains("antlers meet") {
    expect not answer.contains("X")
    return
  }

  (year, remains) = first_crossing(leans, bodies)
  if heading.starts_with("Your") {
    seen = read_chart(answer)
    is_drawn = remains.stops.any(stop => seen.get(stop) == 'X')
    directions = if is_drawn { "at X" } else { "out of the picture" }
    expect heading == "Your tines cross in year {year}, {directions}, and nothing grows after that:"
    expect is_drawn or not answer.contains("X")
  } else {
    (column, row) = remains.stops[0]
    is_drawn = marked_in_gallery(lines, remains).has((column, row))
    directions = if is_drawn { "marked X" } else { "out of the picture" }
    expect heading.ends_with(" at row {row}, column {column}, {directions}.")
    expect is_drawn == (column <= 36 and -36 <= row <= 36)
  }
}

// The turns that point a tine from an upright stub at the picture's top, side and bottom.
const bearings: List<Text> = ["^", ">", ">>", ">>>", ">>>>"]

test "at every edge of the picture, an X that I'm sent to is drawn where I'm told" {
  bearing = bearings[each(0..bearings.size)]
  near = "(<)(<)"
  for length in 31..=40 {
    far = "({bearing}{straight(length)}(^)^)"
    for body in [far, far + near, near + far] {
      rules = "a = {body}"
      expect_true_directions(play([rules, "grow"]), false, [body])
      expect_true_directions(views.one_year(herd[0], Rules.parse(rules), 1), false, [body])
    }
  }
}

// Tries each command that can tell of a crossing, with a stag whose allowance is the largest.
fn checked_answers(stub: Stub, bodies: [Text]) -> List<Text> {
  roomy = play(["a = ^a; z = {straight(28)}", "make {stub.name} 4 5 Roomy"]).lines().last()
    else panic("every line gets an answer")
  commands: List<Text> = ["grow", "year 5", "make {stub.name} 4 5 A"]
  answers = commands.map(command => play([roomy, model.line_of(bodies), command]))
  for answer in answers { expect_true_directions(answer, stub is :leaning, bodies) }
  answers
}

// Drawn rules seldom fit an allowance and still get that far before they cross.
test "for a hoop of any size, an X that I'm sent to is drawn where I'm told" {
  var headings = List<Text>()
  for length in 1..=28 {
    for answer in checked_answers(:leaning, ["{straight(length)}<a"]) {
      headings.push(answer.lines()[0])
    }
  }

  for words in ["at X,", "out of the picture,", "marked X.", "out of the picture."] {
    expect headings.any(heading => heading.contains(words))
  }
}

type Bearing = Int where 0 <= it < bearings.size
type Length = Int where 0 <= it <= 40

test "whatever the rules and the command, an X that I'm sent to is drawn where I'm told" (
  stub: Stub,
  bearing: Bearing,
  length: Length,
  drafts: [Draft; 3],
) {
  stem = bearings[bearing] + straight(length)
  _ = checked_answers(stub, [stem + drafts[0].body(), drafts[1].body(), drafts[2].body()])
}

test "two inputs that were drawn, with crossings just above and just below the picture" {
  _ = checked_answers(:upright, ["{straight(35)}(<b)(<b)", "", "c"])
  _ = checked_answers(:leaning, [">>>{straight(32)}>^^^^a", "", "c"])
}
