// A slow, plain version of growth for tests to compare with. It calls none of the program's code.
// It rewrites a string, draws both antlers from nothing each year, and crosses lines by geometry.

// The pieces that generated rules are made of. Straight strokes come twice, so that more survive.
pub table Piece | text: Str {
  straight      | "^"
  long          | "^^"
  left          | "<"
  right         | ">"
  left_tine     | "(<)"
  right_tine    | "(>^)"
  left_a        | "(<a)"
  left_b        | "(<b)"
  right_b       | "(>b)"
  right_c       | "(>^c)"
  nested        | "(<^(>c)<)"
}

pub table Ending | text: Str {
  bare           | ""
  a              | "a"
  b              | "b"
  c              | "c"
}

pub data Draft { pieces: [Piece?; 3], ending: Ending }

pub fn Draft.body(self) -> Text {
  @pieces.filter_map(piece => piece?.text).join("") + @ending.text
}

// `bodies` has the right sides of the rules for a, b, c and so on.
pub fn line_of(bodies: [Text]) -> Text {
  var line = ""
  for index, body in bodies { line.add("{Char(u8(97 + index))} = {body};") }
  line
}

pub type Point = (Int, Int)
pub data Line { from: Point, to: Point }

fn rewritten(word: Str, bodies: [Text]) -> Text {
  var next = ""
  for byte in word.bytes {
    body = bodies.get(Int(byte) - 97)
    if body is some(text) and text != "" { next.add(text) } else { next.push_char(Char(byte)) }
  }

  next
}

// Returns the lines of the right antler.
pub fn lines_in_year(leans: Bool, bodies: [Text], year: Int) -> List<Line> {
  var word = "a"
  for _ in 0..year { word = rewritten(word, bodies) }

  var x = 2, y = 1, dx = if leans { 1 } else { 0 }, dy = 1
  var lines: List<Line> = [Line { from: (x - dx, 0), to: (x, y) }]
  var saved = List<(Int, Int, Int, Int)>()
  for char in word.chars {
    if char == '(' { saved.push((x, y, dx, dy)) }
    if char == ')' { (x, y, dx, dy) = saved.pop() else panic("unbalanced") }
    if char == '<' { (dx, dy) = ((dx - dy).sign(), (dx + dy).sign()) }
    if char == '>' { (dx, dy) = ((dx + dy).sign(), (dy - dx).sign()) }
    if char is '<' | '>' | '^' {
      lines.push(Line { from: (x, y), to: (x + dx, y + dy) })
      x += dx
      y += dy
    }
  }

  lines
}

fn side(line: Line, point: Point) -> Int {
  (
    (line.to.0 - line.from.0) * (point.1 - line.from.1)
      - (line.to.1 - line.from.1) * (point.0 - line.from.0)
  ).sign()
}

fn straddles(a: Line, b: Line) -> Bool { side(a, b.from) * side(a, b.to) < 0 }

pub fn has_crossing(right: [Line]) -> Bool {
  left = right.map(line => Line { from: (-line.from.0, line.from.1), to: (-line.to.0, line.to.1) })
  both = left + right
  for index, a in both {
    if both[..index].any(b => a.to == b.to or (straddles(a, b) and straddles(b, a))) { return true }
  }

  false
}

pub fn drawing(lines: [Line]) -> Map<Point, Char> {
  Map.of(lines, line => {
    dx = line.to.0 - line.from.0
    dy = line.to.1 - line.from.1
    (line.to, if dx == 0 { '|' } else if dy == 0 { '-' } else if dx == dy { '/' } else { '\\' })
  })
}
