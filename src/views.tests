import ./judge { judge }
import ./model { Draft, Point }
import ./player { drawn, read_chart }
import ./stags { herd }
import ./wild

fn shown(number: Int, line: Str) -> Text {
  stag = herd[number - 1]
  rules = Rules.parse(line)
  outcome(stag, rules, judge(stag, rules))
}

test "every puzzle and every victory is whole, and fits the page" {
  stag = herd[each(0..herd.size)]
  for text in [puzzle(stag), outcome(stag, stag.habits, :won)] {
    expect text.count("*") == 2 * stag.stars.size
    expect text.lines().all(line => line.size < 80) and not text.contains("out of the picture")
  }
}

// Both of the stag's own antlers, as the model draws them.
fn pair(stag: Stag, year: Int) -> Map<Point, Char> {
  right = model.lines_in_year(stag.stub is :leaning, model.bodies_of(stag.habits.text()), year)
  model.drawing(right + right.map(line => line.mirrored()))
}

fn pair_with_stars(stag: Stag, year: Int) -> Map<Point, Char> {
  var marks = pair(stag, year)
  for star in stag.stars {
    for column in [star.column, -star.column] { marks[(column, star.row)] = '*' }
  }

  marks
}

// Reads the text as a player would. It has to have a head for each picture, in order, with just
// that picture's bone and stars around it. Returns the caption under each head.
fn read_pictures(text: Str, pictures: [Map<Point, Char>]) -> List<Text> {
  crown = `<\.---./>`
  lines = text.lines()
  var heads = List<Point>(), seen = Map<Point, Char>()
  for y, line in lines {
    if line.bytes.any(byte => byte.is_letter()) { continue }
    for x, char in line.replace(crown, "    O    ").char_list() {
      if char == 'O' { heads.push((x, y)) }
      if char is '|' | '/' | '-' | '\\' | '*' { seen[(x, y)] = char }
    }
  }

  expect heads.size == pictures.size
  var wanted = Map<Point, Char>()
  for index, head in heads {
    for (column, row), mark in pictures[index] { wanted[(head.0 + column, head.1 - row)] = mark }
  }

  expect seen == wanted
  heads.map(((x, y)) => copy lines[y + 3].pad_end(x + 5)[x - 4..x + 5].trim())
}

test "a puzzle shows every pair and every star that the player is judged on, cell for cell" {
  stag = herd[each(0..herd.size)]
  text = puzzle(stag)
  shed = List.filled_by(stag.shed_years + 1, year => pair(stag, year))
  captions = read_pictures(text, shed + [pair_with_stars(stag, stag.shed_years)])
  expect captions[0] == "his stubs"
  for year in 1..=stag.shed_years { expect captions[year] == "year {year}" }
  expect text.contains("has to touch by year {stag.last_year}:")
  expect text.ends_with("Your rules may have {stag.allowance} strokes and tips in all.")
}

test "a victory shows the last year's antlers holding the stars, cell for cell" {
  stag = herd[each(0..herd.size)]
  text = outcome(stag, stag.habits, :won)
  _ = read_pictures(text, [pair_with_stars(stag, stag.last_year)])
  expect text.ends_with(
    "Year {stag.last_year}. {stag.name} lifts his head, and holds up every star."
  )
}

test "a victory shows the player's antlers, and not the stag's own" {
  bodies: List<Text> = ["^^b", "^^c", "^^(>)^c"]
  right = model.lines_in_year(false, bodies, 4)
  var marks = model.drawing(right + right.map(line => line.mirrored()))
  for column in [2, -2] { marks[(column, 9)] = '*' }
  _ = read_pictures(outcome(herd[0], Rules.parse(model.line_of(bodies)), :won), [marks])
}

test "a mismatch shows the tips that grew it, the cells that differ and the shed pair" {
  expect shown(2, "a = (<>)^^a") == drawn([
    `Year 1 goes wrong: that isn't the pair that he shed.`,
    "",
    `                        ?      |     |`,
    `                 \\     !/    \|     |/`,
    `          a       \|   #/      \     /`,
    `     \   /         \   /        \   /`,
    `   <\.---./>     <\.---./>    <\.---./>`,
    `     \o o/         \o o/        \o o/`,
    `      (_)           (_)          (_)`,
    `  your year 0   your year 1   his year 1`,
    "",
    `On the right antler:`,
    `  ?  1 cell missing`,
    `  #  1 cell too many`,
    `  !  1 cell at the wrong slant`,
  ])
}

test "a later mismatch shows the year before it, and that year's shed pair" {
  expect shown(4, "a = ^(<b)^a; b = ^") == drawn([
    `Year 3 goes wrong: that isn't the pair that he shed.`,
    "",
    `                    \|             |/   \|             |/`,
    `              b a    \ |         | /     \ |         | /`,
    `   \|         |/      \|       ? |/       \| |     | |/`,
    `    \ |     | /        \ |     | /         \ |     | /`,
    `     \|     |/          \|     |/           \|     |/`,
    `      \     /            \     /             \     /`,
    `       \   /              \   /               \   /`,
    `     <\.---./>          <\.---./>           <\.---./>`,
    `       \o o/              \o o/               \o o/`,
    `        (_)                (_)                 (_)`,
    `    your year 2        your year 3         his year 3`,
    "",
    `On the right antler:`,
    `  ?  1 cell missing`,
  ])
}

test "a mismatch names only the kinds of difference that it has" {
  expect shown(1, "a = ^^").ends_with("On the right antler:\n  ?  2 cells missing")
  expect shown(1, "a = ^^^a").ends_with("On the right antler:\n  #  1 cell too many")
  expect shown(2, "a = ^(<>)^a").contains("\n  ?  1 cell missing\n  #  1 cell too many")
}

test "a mismatch's legend counts the cells beyond the picture too" {
  text = shown(1, "a = {"^".repeat(40)}")
  (pictures, legend) = text.cut_text("On the right antler:\n")
  expect pictures.contains("(Some of it is out of the picture.)") and pictures.count("#") == 33
  expect legend == "  #  38 cells too many"
}

test "a crossing is marked and placed" {
  expect shown(1, "a = ^(<^^)a")
    .starts_with("Year 1 goes wrong: the two antlers meet at row 4, column 0, marked X.")

  text = shown(1, "a = ^(>)>a")
  expect text.starts_with("Year 1 goes wrong: tines cross at row 3, column 3, marked X.")
  expect text.contains("X     X")
}

test "a later crossing shows the year before it" {
  expect shown(4, "a = ^(<b)^a; b = <^^") == drawn([
    `Year 2 goes wrong: the two antlers meet at row 6, column 0, marked X.`,
    "",
    `                      X`,
    `                \|   / \   |/`,
    `          b a    \  /   \  /`,
    `   \|     |/      \|     |/`,
    `    \     /        \     /`,
    `     \   /          \   /`,
    `   <\.---./>      <\.---./>`,
    `     \o o/          \o o/`,
    `      (_)            (_)`,
    `  your year 1    your year 2`,
  ])
}

test "of two crossings in a year, both are marked and the first is placed" {
  text = shown(1, "a = ^(<^^)(>)>")
  expect text.starts_with("Year 1 goes wrong: the two antlers meet at row 4, column 0, marked X.")
  expect text.contains(`X / \ X`)
}

test "a year's chart marks a crossing, and the tips of the tines that went on" {
  text = one_year(herd[0], Rules.parse("a = (<^)>b"), 1)
  expect text.contains("\n 3      X   b\n 2   \\ /.\\ /\n 1    | . |\n")
}

test "a year tells a missed star from a touched one" {
  near_miss = "a = ^(<b)>^<a; b = ^c; c = ^d; d = <"
  wanted = drawn([
    `Your year 5, with a letter at each tip of the right antler:`,
    "",
    `                           0    5    10   15   20`,
    `12                         .    .    .    .   b.  a`,
    `11   *  |                  .    .    .    c   |. *`,
    `10    --\   |              .    .    .d   |   /--`,
    ` 9       \  |   |          .    .    .|   |  / .`,
    ` 8        --\   |  ? *     .    .* ? .|   /--  .`,
    ` 7           \  |   |      .    . |  .|  /.    .`,
    ` 6            --\   |  ? * . * ?. |  ./-- .    .`,
    ` 5               \  |   |  .  | . |  /    .    .`,
    ` 4                --\   |  .  | . /--.    .    .`,
    ` 3                   \  |  .  | ./   .    .    .`,
    ` 2                    --\  .  /--    .    .    .`,
    ` 1                       \ . /  .    .    .    .`,
    `                       <\.---./>`,
    `                         \o o/`,
    `                          (_)`,
    "",
    `A star is * once it's touched, and ? until then.`,
  ])

  expect one_year(herd[7], Rules.parse(near_miss), 5) == wanted
  expect one_year(herd[7], Rules.parse("{near_miss}; d = (<)>"), 5)
    == wanted.replace("? *", "* *").replace("* ?", "* *")
}

test "a star is ? until the year that touches it" {
  text = one_year(herd[7], herd[7].habits, 4)
  expect text.contains(drawn([
    `11  ?                     .    .    .    .    . ?`,
    `10                        .    .    .    b   a.`,
    ` 9      \  |              .    .    .c   |  / .`,
    ` 8       --\   |  ? ?     .    .?d? .|   /--  .`,
    ` 7          \  |   |      .    . |  .|  /.    .`,
    ` 6           --\   |  * * . * *. |  ./-- .    .`,
  ]))

  for (year, missed) in [(0, 8), (5, 8), (6, 0)] {
    parts = one_year(herd[3], herd[3].habits, year).split_text("\n\n").map(part => copy part)
    expect (parts[1].count("?"), parts[1].count("*")) == (missed, 8 - missed)
  }
}

test "where tines cross, a star is touched by the bone that grew before growth stopped" {
  expect one_year(herd[8], Rules.parse("a = ^^(<<b)^a; b = ^^d; d = (>^)^"), 5) == drawn([
    `Your tines cross in year 3, at X, and nothing grows after that:`,
    "",
    `                     0    5    10   15`,
    `16  ?                .    .    .    . ?`,
    `15                   .    .    .    .`,
    `14                   .    .    .    .`,
    `13            ?      .    . ?  .    .`,
    `12               ?   .   ?.  b .    .`,
    `11          /        .  d .   \. a  .`,
    `10        \|     /   .   \.    |/   .`,
    ` 9         \    /   *.*   \    /    .`,
    ` 8          \  /    |X|   .\  /.    .`,
    ` 7           \|     /.\   . |/ .    .`,
    ` 6            \    / . \  . /  .    .`,
    ` 5             \  /  .  \ ./   .    .`,
    ` 4              \|   .   |/    .    .`,
    ` 3               \   .   /.    .    .`,
    ` 2                \  .  / .    .    .`,
    ` 1                 \ . /  .    .    .`,
    `                 <\.---./>`,
    `                   \o o/`,
    `                    (_)`,
    "",
    `A star is * once it's touched, and ? until then.`,
  ])
}

// Expects the ruler straight after the heading, with no note that something is left out.
fn read_whole_chart(text: Str) -> Map<Point, Char> {
  expect text.lines()[2].trim().starts_with("0")
  read_chart(text)
}

// Only an X, or the letter of a tip that's in the star's own cell, may cover a star.
fn expect_true_stars(stag: Stag, bodies: [Text]) {
  rules = Rules.parse(model.line_of(bodies))
  leans = stag.stub is :leaning
  var remains = model.Remains { lines: model.lines_in_year(leans, bodies, 0), tips: [], stops: [] }
  for year in 0..=stag.last_year {
    if year > 0 and remains.stops.is_empty() {
      remains = model.remains_of_year(leans, bodies, year)
    }

    text = one_year(stag, rules, year)
    seen = read_whole_chart(text)
    for star in stag.stars {
      point: Point = (star.column, star.row)
      var wanted: Char = if remains.lines.any(line => line.to == point) { '*' } else { '?' }
      if remains.stops.has(point) { wanted = 'X' }
      expect seen.get((-star.column, star.row)) == wanted

      right = seen.get(point) else ' '
      expect right == wanted or (wanted == '*' and remains.tips.has((right, point)))
    }

    expect text.ends_with("\n\nA star is * once it's touched, and ? until then.")
  }
}

test "in each year of each stag's own habits, a star shows whether the model has bone there" {
  stag = herd[each(0..herd.size)]
  expect_true_stars(stag, model.bodies_of(stag.habits.text()))
}

test "a wild stag's stars are shown as truly, in his puzzle, his win and each year" {
  stag = wild.stag(each(1..=30)) else panic("the number is in range")
  shed = List.filled_by(stag.shed_years + 1, year => pair(stag, year))
  _ = read_pictures(puzzle(stag), shed + [pair_with_stars(stag, stag.shed_years)])
  _ = read_pictures(invitation(stag), [pair_with_stars(stag, stag.last_year)])
  expect_true_stars(stag, model.bodies_of(stag.habits.text()))
}

// Changing only the last rule lets many of these get past the shed years, and touch some stars.
fn habits_ending_in(stag: Stag, last_body: Str) -> List<Text> {
  var bodies = model.bodies_of(stag.habits.text()).filter(body => body != "")
  bodies[bodies.size - 1] = last_body
  bodies
}

type Number = Int where 1 <= it <= 10

test "in each year of other rules too, a star shows whether the model has bone there" (
  number: Number,
  draft: Draft,
) {
  stag = herd[number - 1]
  expect_true_stars(stag, habits_ending_in(stag, draft.body()))
}

// These three stags' shed pairs don't show all of their last rule, so it's free to miss.
test "a stag's last year shows a ? exactly where grow says that a star is missed" {
  stag = herd[each(7, 8, 9)]
  var misses = 0
  for first in ["", "^", "<", ">", "(^)", "(<)", "(>)"] {
    for second in ["", "^", "<", ">", "a", "b", "c"] {
      rules = Rules.parse(model.line_of(habits_ending_in(stag, first + second)))
      verdict = judge(stag, rules)
      if verdict is not :won | :wrong(_, :missed_stars) { continue }

      var listed = List<Point>()
      for line in outcome(stag, rules, verdict).lines() {
        where_it_is = line.strip_prefix("  ?  row ") else continue
        numbers = where_it_is.split_text(", column ").filter_map(part => part.to_int())
        listed += [(numbers[1], numbers[0]), (-numbers[1], numbers[0])]
      }

      seen = read_whole_chart(one_year(stag, rules, stag.last_year))
      expect seen.keys().filter(point => seen[point] == '?').sorted() == listed.sorted()
      misses += listed.size
    }
  }

  expect misses > 0
}

test "missed stars are marked and listed, and the others are held" {
  expect shown(8, "a = ^(<b)>^<a; b = ^b") == drawn([
    `Year 5 goes wrong: every shed pair matches, but he misses the stars marked ?.`,
    "",
    `                          0    5    10   15   20`,
    `11  *  |                  .    .    .    .   |. *`,
    `10   --\   |              .    .    .    |   /--`,
    ` 9      \  |   |          .    .    .|   |  / .`,
    ` 8       --\   |  ?|?     .    .?|? .|   /--  .`,
    ` 7          \  |   |   |  .  | . |  .|  /.    .`,
    ` 6           --\   |  ?|? . ?|?. |  ./-- .    .`,
    ` 5              \  |   |  .  | . |  /    .    .`,
    ` 4               --\   |  .  | . /--.    .    .`,
    ` 3                  \  |  .  | ./   .    .    .`,
    ` 2                   --\  .  /--    .    .    .`,
    ` 1                      \ . /  .    .    .    .`,
    `                      <\.---./>`,
    `                        \o o/`,
    `                         (_)`,
    "",
    `On the right antler:`,
    `  ?  row 6, column 2`,
    `  ?  row 6, column 4`,
    `  ?  row 8, column 6`,
    `  ?  row 8, column 8`,
  ])
}

expect shown(1, "a = ^^a; b = ^^").contains("their size is 5 and the allowance is 3.")

// What a player would look for in the feedback, to tell which verdict it gives.
fn telling_words(stag: Stag, bodies: [Text], verdict: Verdict) -> Text {
  match verdict {
    :won => "holds up every star"
    :too_long => "Shorten them"
    :wrong(year, :crossed) => {
      (column, row) = model.remains_of_year(stag.stub is :leaning, bodies, year).stops[0]
      is_in_picture = column <= 36 and -36 <= row <= 36
      "row {row}, column {column}, {if is_in_picture { "marked X" } else { "out of the picture" }}."
    }
    :wrong(_, :mismatched) => "isn't the pair that he shed"
    :wrong(_, :missed_stars) => "misses the stars"
  }
}

fn expect_fault_named(last_body: Str) {
  for stag in herd {
    bodies = habits_ending_in(stag, last_body)
    rules = Rules.parse(model.line_of(bodies))
    verdict = judge(stag, rules)
    expect outcome(stag, rules, verdict).contains(telling_words(stag, bodies, verdict))
  }
}

test "in any year, the feedback names the fault that the judge found" (draft: Draft) {
  expect_fault_named(draft.body())
}

test "it names a crossing that's out of the picture too" {
  expect_fault_named("{"^".repeat(40)}(^)^")
}

test "a crossing in a stag's last year is reported as one" {
  text = shown(7, "a = ^^^(<b)^a; b = ^(>c)^b; c = ^c")
  expect text.starts_with("Year 5 goes wrong: tines cross at ")
}
