// A slow, plain version of growth for tests to compare with. It calls none of the program's code.
// It rewrites a string, draws both antlers from nothing each year, and crosses lines by geometry.

// The pieces that generated rules are made of. Straight strokes come twice, so that more survive.
pub table Piece | text: Str {
  straight      | "^"
  long          | "^^"
  left          | "<"
  right         | ">"
  left_tine     | "(<)"
  right_tine    | "(>^)"
  left_a        | "(<a)"
  left_b        | "(<b)"
  right_b       | "(>b)"
  right_c       | "(>^c)"
  nested        | "(<^(>c)<)"
}

pub table Ending | text: Str {
  bare           | ""
  a              | "a"
  b              | "b"
  c              | "c"
}

pub data Draft { pieces: [Piece?; 3], ending: Ending }

pub fn Draft.body(self) -> Text {
  @pieces.filter_map(piece => piece?.text).join("") + @ending.text
}

// `bodies` has the right sides of the rules for a, b, c and so on.
pub fn line_of(bodies: [Text]) -> Text {
  var line = ""
  for index, body in bodies { line.add("{Char(u8(97 + index))} = {body};") }
  line
}

// Reads the right sides for a to d from rules as they're listed.
pub fn bodies_of(line: Str) -> List<Text> {
  "abcd".char_list().map(kind => {
    line.split_text("; ").filter_map(rule => rule.strip_prefix("{kind} = ")).join("")
  })
}

// Counts the strokes and tips.
pub fn size_of(bodies: [Text]) -> Int {
  bodies.sum(body => body.size - body.count("(") - body.count(")"))
}

pub type Point = (Int, Int)
pub data Line { from: Point, to: Point }

fn rewritten(word: Str, bodies: [Text]) -> Text {
  var next = ""
  for byte in word.bytes {
    body = bodies.get(Int(byte) - 97)
    if body is some(text) and text != "" { next.add(text) } else { next.push_char(Char(byte)) }
  }

  next
}

pub fn word_in_year(bodies: [Text], year: Int) -> Text {
  var word = "a"
  for _ in 0..year { word = rewritten(word, bodies) }
  word
}

fn stub_line(leans: Bool) -> Line {
  Line { from: (if leans { 1 } else { 2 }, 0), to: (2, 1) }
}

fn Line.onward(self, char: Char) -> Line {
  var dx = @to.0 - @from.0, dy = @to.1 - @from.1
  if char == '<' { (dx, dy) = ((dx - dy).sign(), (dx + dy).sign()) }
  if char == '>' { (dx, dy) = ((dx + dy).sign(), (dy - dx).sign()) }
  Line { from: @to, to: (@to.0 + dx, @to.1 + dy) }
}

// Returns the line that the pen is on after each character of the word.
fn pen_lines(start: Line, word: Str) -> List<Line> {
  var line = start, saved = List<Line>(), lines = List<Line>()
  for char in word.chars {
    if char == '(' { saved.push(line) }
    if char == ')' { line = saved.pop() else panic("unbalanced") }
    if char is '<' | '>' | '^' { line = line.onward(char) }
    lines.push(line)
  }

  lines
}

// Returns the lines of the right antler.
pub fn lines_in_year(leans: Bool, bodies: [Text], year: Int) -> List<Line> {
  word = word_in_year(bodies, year)
  var lines: List<Line> = [stub_line(leans)]
  for at, line in pen_lines(stub_line(leans), word) {
    if word[at] is '<' | '>' | '^' { lines.push(line) }
  }

  lines
}

// What's left of a year once its tines have been stopped where they'd cross.
pub data Remains { lines: List<Line>, tips: List<(Char, Point)>, stops: List<Point> }

// The year before has to have no crossing.
pub fn remains_of_year(leans: Bool, bodies: [Text], year: Int) -> Remains {
  var remains = Remains { lines: lines_in_year(leans, bodies, year - 1), tips: [], stops: [] }
  word = word_in_year(bodies, year - 1)
  for at, line in pen_lines(stub_line(leans), word) {
    if word[at].is_letter() { remains.sprout(line, rewritten(word[at..at + 1], bodies)) }
  }

  remains
}

// After a stop, this skips to the end of the fork that the stop was in.
fn Remains.sprout(edit self, start: Line, body: Str) {
  var depth = 0, stopped_depth: Int? = none
  for at, line in pen_lines(start, body) {
    if body[at] == '(' { depth += 1 }
    if body[at] == ')' { depth -= 1 }
    if stopped_depth is some(stopped) and depth >= stopped { continue }

    stopped_depth = none
    if body[at].is_letter() { @tips.push((Char(body[at]), line.to)) }
    if body[at] is not '<' | '>' | '^' { continue }
    if runs_into(@lines, line) {
      @stops.push(line.to)
      stopped_depth = depth
    } else {
      @lines.push(line)
    }
  }
}

fn side(line: Line, point: Point) -> Int {
  (
    (line.to.0 - line.from.0) * (point.1 - line.from.1)
      - (line.to.1 - line.from.1) * (point.0 - line.from.0)
  ).sign()
}

fn straddles(a: Line, b: Line) -> Bool { side(a, b.from) * side(a, b.to) < 0 }

fn cross(a: Line, b: Line) -> Bool { a.to == b.to or (straddles(a, b) and straddles(b, a)) }

pub fn Line.mirrored(self) -> Line { Line { from: (-@from.0, @from.1), to: (-@to.0, @to.1) } }

fn runs_into(right: [Line], line: Line) -> Bool {
  cross(line, line.mirrored())
    or right.any(other => cross(line, other) or cross(line, other.mirrored()))
}

pub fn has_crossing(right: [Line]) -> Bool {
  for index, line in right {
    if runs_into(right[..index], line) { return true }
  }

  false
}

pub fn drawing(lines: [Line]) -> Map<Point, Char> {
  Map.of(lines, line => {
    dx = line.to.0 - line.from.0
    dy = line.to.1 - line.from.1
    (line.to, if dx == 0 { '|' } else if dy == 0 { '-' } else if dx == dy { '/' } else { '\\' })
  })
}

// What comes of `make`, by the rules in NOTES.md: the stars, or the first reason to refuse.
pub type Made = stars(List<Point>) | wrong_size | crosses(Int) | leaves(Int) | grows_nothing

pub fn made(leans: Bool, bodies: [Text], shed_years: Int, last_year: Int) -> Made {
  size = size_of(bodies)
  if size < 1 or size > 30 { return :wrong_size }
  for year in 1..=last_year {
    lines = lines_in_year(leans, bodies, year)
    if has_crossing(lines) { return :crosses(year) }
    if lines.any(line => line.to is not (1..=36, 1..=36)) { return :leaves(year) }
  }

  shed = lines_in_year(leans, bodies, shed_years)
  last = lines_in_year(leans, bodies, last_year)
  if last.size == shed.size { return :grows_nothing }

  var ends = List<Point>()
  for line in last {
    if not shed.has(line) and last.all(other => other.from != line.to) { ends.push(line.to) }
  }

  ends.sort_by(((column, row)) => 100 * row + column)
  var stars = List<Point>()
  for number, end in ends {
    if [0, 1, 2, 3, 4, 5, 6].any(k => k * (ends.size - 1) / 6 == number) { stars.push(end) }
  }

  :stars(stars)
}
