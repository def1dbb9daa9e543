import ./grid { Heading, Stroke }
import ./growth { Growth, grow }
import ./player { drawn }
import ./rules { Rules }

fn grown(line: Str, years: Int) -> Growth { grow(:leaning, Rules.parse(line), years) }

test "the left antler mirrors the right, whose tips have letters" {
  growth = grown("a = ^(<b)(>^)^a", 1)
  var picture = Picture(growth.antler)
  picture.label_tips(growth.tips)
  expect picture.text() == drawn([
    `          b a`,
    `   \|     |/`,
    `  --\     /--`,
    `     \   /`,
    `   <\.---./>`,
    `     \o o/`,
    `      (_)`,
  ])
}

test "every tip has a letter, which goes on the tip itself if there's bone ahead" {
  growth = grown("a = ^(^b)(<c)(>d)e", 1)
  var picture = Picture(growth.antler)
  picture.label_tips(growth.tips)
  expect picture.text().starts_with(drawn([`          c b`, `   \|     |/`, `   -\     e-d`]))
}

const top_left = Cell { column: -8, row: 5 }
const bottom_right = Cell { column: 8, row: -5 }

// Returns what a player sees in each cell of a picture that has a star at both of those corners.
fn seen_in(picture: Picture) -> Map<Cell, Char> {
  var seen = Map<Cell, Char>()
  for down, line in picture.text().lines() {
    for across, char in line.pad_end(19)[2..].char_list() {
      seen[Cell { column: top_left.column + across, row: top_left.row - down }] = char
    }
  }

  seen
}

test "wherever a tip is, its letter only covers its stroke if something shows ahead of it" {
  heading = each(Heading.all)
  for column in 1..=7 {
    for row in -4..=4 {
      stroke = Stroke { cell: Cell { column, row }, heading }
      var antler = Antler.new()
      if not antler.add(stroke) { continue }  // It would start in the middle.

      var picture = Picture(antler)
      for corner in [top_left, bottom_right] { picture.put(corner, '*') }
      var wanted = seen_in(picture)
      ahead = stroke.next(:straight).cell
      labeled = if wanted.get(ahead) == ' ' { ahead } else { stroke.cell }
      wanted[labeled] = 'k'
      picture.label_tips([Tip { kind: 'k', on: stroke }])
      expect seen_in(picture) == wanted
    }
  }
}

test "a chart numbers the rows and the columns" {
  var picture = Picture(grown("a = ^a", 1).antler)
  picture.put_on_both_sides([Cell { column: 6, row: 3 }], '*')
  expect picture.chart() == drawn([
    `          0    5`,
    ` 3  *     .    .*`,
    ` 2     \  .  / .`,
    ` 1      \ . /  .`,
    `      <\.---./>`,
    `        \o o/`,
    `         (_)`,
  ])
}

fn panel(years: Int) -> Panel {
  Panel { caption: "year {years}", picture: Picture(grown("a = ^a", years).antler) }
}

test "a gallery lines up the heads" {
  expect gallery([panel(0), panel(1)]) == drawn([
    `               \     /`,
    `    \   /       \   /`,
    `  <\.---./>   <\.---./>`,
    `    \o o/       \o o/`,
    `     (_)         (_)`,
    `   year 0      year 1`,
  ])
}

test "a gallery starts a new row when the page is full" {
  text = gallery([panel(10), panel(11), panel(12)])
  expect text.count("\n\n") == 1 and text.lines().all(line => line.size <= page_width)
}

test "a picture that's too large for the page is cropped, and says so" {
  expect not Picture(grown("a = ^a", 34).antler).text().contains(cropped_note)

  picture = Picture(grown("a = ^a", 35).antler)
  text = each(picture.text(), picture.chart())
  expect text.contains(cropped_note) and text.lines().all(line => line.size <= page_width)
}

// Returns how far across and down the part is.
fn position(text: Str, part: Str) -> (Int, Int) {
  for down, line in text.lines() {
    if line.find_bytes(part) is some(across) { return (across, down) }
  }

  panic("it isn't in the text")
}

test "a mark is drawn in its place up to 36 cells each way, and beyond that the picture says so" {
  heading = each(Heading.all)
  distance = each(36, 37)
  cell = Cell { column: distance * heading.columns, row: distance * heading.rows }
  var picture = Picture(Antler.new())
  picture.put(cell, '*')
  for text in [picture.text(), picture.chart()] {
    expect text.contains(cropped_note) == (distance == 37)
    expect text.count("*") == if distance == 37 { 0 } else { 1 }
    if distance == 36 {
      (star, crown) = (position(text, "*"), position(text, "---"))
      expect (star.0 - (crown.0 + 1), crown.1 - star.1) == (cell.column, cell.row)
    }
  }
}
