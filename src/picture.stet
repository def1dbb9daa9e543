// Draws a stag and his antlers in text.
import ./antler { Antler }
import ./grid { Cell, Coordinate, sky_size }
import ./growth { Tip }

const page_width = 79

// A picture shows this many cells each way from the top of the head, which fits the page with its
// rulers. Every stag is within the sky, but a player's rules can grow much further.
const reach = sky_size
const cropped_note = "(Some of it is out of the picture.)"

const head: List<Text> = [`<\.---./>`, `  \o o/  `, `   (_)   `]

pub type Picture { marks: Map<Cell, Char>, is_cropped: Bool }

fn mirrored(cell: Cell) -> Cell { Cell { column: -cell.column, row: cell.row } }

pub fn Picture.new(antler: Antler) -> Picture {
  var picture = Picture { marks: Map(), is_cropped: false }
  for down, line in head {
    for across, char in line.char_list() {
      if char != ' ' {
        picture.put(Cell { column: across - line.size / 2, row: -down }, char)
      }
    }
  }

  for cell, heading in antler.bone {
    picture.put(cell, heading.mark)
    picture.put(mirrored(cell), heading.mirrored().mark)
  }

  picture
}

pub fn Picture.put(edit self, cell: Cell, mark: Char) {
  if cell.column.abs() <= reach and cell.row.abs() <= reach {
    @marks[cell] = mark
  } else {
    @is_cropped = true
  }
}

pub fn Picture.shows(self, cell: Cell, mark: Char) -> Bool { @marks.get(cell) == mark }

pub fn Picture.put_on_both_sides(edit self, cells: [Cell], mark: Char) {
  for cell in cells {
    @put(cell, mark)
    @put(mirrored(cell), mark)
  }
}

// A letter goes just ahead of its tip if that cell is free, so that it hides no bone.
pub fn Picture.label_tips(edit self, tips: [Tip]) {
  for tip in tips {
    ahead = tip.on.next(:straight).cell
    @put(if @marks.has(ahead) { tip.on.cell } else { ahead }, tip.kind)
  }
}

// A picture covers the columns from -half_width to half_width, so that the stag is in the middle.
data Frame { half_width: Coordinate, top: Coordinate, bottom: Coordinate }

fn Picture.frame(self) -> Frame {
  var frame = Frame { half_width: 0, top: 0, bottom: 0 }
  for cell, _ in @marks {
    frame.half_width = max(frame.half_width, cell.column.abs())
    frame.top = max(frame.top, cell.row)
    frame.bottom = min(frame.bottom, cell.row)
  }

  frame
}

// Returns the note if the picture is cropped, then any ruler, and then each row after its label.
fn Picture.layout(self, frame: Frame, ruler: Text?, label: fn(Coordinate) -> Text) -> List<Text> {
  var lines = List<Text>()
  if @is_cropped { lines.push(cropped_note) }
  if ruler is some(line) { lines.push(line) }
  for row in reverse frame.bottom..frame.top + 1 {
    var line = label(row)
    for column in -frame.half_width..=frame.half_width {
      line.push_char(@marks.get(Cell { column, row }) else ' ')
    }

    lines.push(line)
  }

  lines
}

fn Picture.lines(self) -> List<Text> { @layout(@frame(), none, _ => "") }

fn joined(lines: [Text]) -> Text { lines.map(line => copy line.trim_end()).join("\n") }

pub fn Picture.text(self) -> Text { joined(@lines().map(line => "  {line}")) }

// Adds numbers for the rows and the columns, and a dotted line down every fifth column.
pub fn Picture.chart(take self) -> Text {
  frame = @frame()
  var ruler = " ".repeat(frame.half_width)
  for column in 0..=frame.half_width by 5 {
    ruler.add("{column}".pad_end(5))
    for row in 1..=frame.top { _ = @marks.get_or_insert(Cell { column, row }, '.') }
  }

  joined(@layout(frame, "    {ruler}", row_label))
}

// Only the rows above the head have numbers.
fn row_label(row: Coordinate) -> Text {
  if row > 0 { "{row}  ".pad_start(4) } else { "    " }
}

pub data Panel { caption: Text, picture: Picture }

// Returns lines that all have the same width, with the caption last.
fn Panel.lines(self) -> List<Text> {
  lines = @picture.lines() + [@caption]
  width = lines.map(line => line.size).max() else panic("a panel has a caption")
  lines.map(line => "{" ".repeat((width - line.size) / 2)}{line}".pad_end(width))
}

// Sets the panels side by side with their captions level, and starts a new row when one is full.
pub fn gallery(panels: [Panel]) -> Text {
  var rows = List<Text>(), row = List<Text>()
  for panel in panels {
    lines = panel.lines().map(line => "  {line}")
    if row.first() is some(line) and line.size + 1 + lines[0].size > page_width {
      rows.push(joined(row))
      row.clear()
    }

    row = beside(row, lines)
  }

  rows.push(joined(row))
  rows.join("\n\n")
}

fn beside(left: [Text], right: [Text]) -> List<Text> {
  if left.is_empty() { return copy right }
  height = max(left.size, right.size)
  tall_left = heightened(left, height)
  tall_right = heightened(right, height)
  List.filled_by(height, index => "{tall_left[index]} {tall_right[index]}")
}

fn heightened(lines: [Text], height: Int) -> List<Text> {
  List.filled(height - lines.size, " ".repeat(lines[0].size)) + lines
}
