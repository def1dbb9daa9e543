// What the player is shown of a stag, and of the antlers that their rules grow.
import ./antler { Antler }
import ./code
import ./design { Design, Flaw, max_habits_size }
import ./grid { Cell, sky_size }
import ./growth { Stub, grow }
import ./judge { Verdict, untouched_stars }
import ./picture { Panel, Picture, gallery }
import ./rules { Rules }
import ./stags { Stag }

fn paragraphs(parts: [Text]) -> Text { parts.join("\n\n") }

fn place(cell: Cell) -> Text { "row {cell.row}, column {cell.column}" }

fn goes_wrong(year: Int, what: Str) -> Text { "Year {year} goes wrong: {what}." }

// Puts an X on every crossing, and returns the words that direct the player to those in `named`.
// They're `to_an_x` only if the picture shows one of those.
fn mark_crossings(edit picture: Picture, crossings: [Cell], named: [Cell], to_an_x: Str) -> Text {
  picture.put_on_both_sides(crossings, 'X')
  if named.any(cell => picture.shows(cell, 'X')) { to_an_x } else { "out of the picture" }
}

pub fn puzzle(stag: Stag) -> Text {
  var shed_pairs = List<Panel>()
  for year in 0..=stag.shed_years {
    caption = if year == 0 { "his stubs" } else { "year {year}" }
    shed_pairs.push(Panel { caption, picture: Picture(stag.shed(year)) })
  }

  var sky = Picture(stag.shed(stag.shed_years))
  sky.put_on_both_sides(stag.stars, '*')
  paragraphs([
    "{stag.story}\nThese are the pairs that he has shed:",
    gallery(shed_pairs),
    "Here's his last pair under the stars, which he has to touch by year {stag.last_year}:",
    sky.chart(),
    "Your rules may have {stag.allowance} strokes and tips in all.",
  ])
}

fn under_the_stars(stag: Stag, antler: Antler) -> Picture {
  var picture = Picture(antler)
  picture.put_on_both_sides(stag.stars, '*')
  picture.put_on_both_sides(untouched_stars(stag, antler), '?')
  picture
}

// Shows the player's antlers under the stars, without comparing them with a shed pair.
pub fn one_year(stag: Stag, rules: Rules, year: Int) -> Text {
  growth = grow(stag.stub, rules, year)
  var picture = under_the_stars(stag, growth.antler)
  picture.label_tips(growth.tips)
  heading = if growth.crossings.is_empty() {
    "Your year {year}, with a letter at each tip of the right antler:"
  } else {
    directions = mark_crossings(edit picture, growth.crossings, growth.crossings, "at X")
    "Your tines cross in year {growth.year}, {directions}, and nothing grows after that:"
  }

  paragraphs([heading, picture.chart(), "A star is * once it's touched, and ? until then."])
}

pub fn outcome(stag: Stag, rules: Rules, verdict: Verdict) -> Text {
  claim if verdict is :wrong(year, _) { result.starts_with("Year {year} goes wrong: ") }

  match verdict {
    :won => victory(stag, rules)
    :wrong(year, :crossed) => crossing(stag.stub, rules, year)
    :wrong(year, :mismatched) => mismatch(stag, rules, year)
    :wrong(year, :missed_stars) => missed_stars(stag, rules, year)
    :too_long => "Your rules match every shed pair, but their size is {rules.size()} and the "
      + "allowance is {stag.allowance}.\nShorten them, and he can grow on toward the stars."
  }
}

// Shows a stag that the player has made, and how to pass him on.
pub fn invitation(stag: Stag) -> Text {
  paragraphs([
    winning_picture(stag, stag.habits),
    "To meet {stag.name}, type:\nmeet {code.encode(stag)}",
  ])
}

pub fn rejection(design: Design, flaw: Flaw) -> Text {
  proved require if flaw is :crosses(year) {
    not grow(design.stub, design.habits, year).crossings.is_empty()
  }

  match flaw {
    :wrong_size => "His habits need a size from 1 to {max_habits_size}."
    :crosses(year) => crossing(design.stub, design.habits, year)
    :leaves_the_sky(year) => goes_wrong(year, "he leaves the sky, rows and columns 1 to {sky_size}")
    :grows_nothing => "He grows nothing after year {design.shed_years}."
  }
}

fn winning_picture(stag: Stag, rules: Rules) -> Text {
  var picture = Picture(grow(stag.stub, rules, stag.last_year).antler)
  picture.put_on_both_sides(stag.stars, '*')
  picture.text()
}

fn victory(stag: Stag, rules: Rules) -> Text {
  paragraphs([
    winning_picture(stag, rules),
    "Year {stag.last_year}. {stag.name} lifts his head, and holds up every star.",
  ])
}

// Shows the tips that the year grew from, since the fault is in a rule for one of them.
fn year_before(stub: Stub, rules: Rules, year: Int) -> Panel {
  growth = grow(stub, rules, year - 1)
  var picture = Picture(growth.antler)
  picture.label_tips(growth.tips)
  Panel { caption: "your year {year - 1}", picture }
}

fn crossing(stub: Stub, rules: Rules, year: Int) -> Text {
  growth = grow(stub, rules, year)
  var picture = Picture(growth.antler)
  first = growth.crossings[0]
  what = if first.column == 0 { "the two antlers meet" } else { "tines cross" }
  directions = mark_crossings(edit picture, growth.crossings, [first], "marked X")
  paragraphs([
    goes_wrong(year, "{what} at {place(first)}, {directions}"),
    gallery([year_before(stub, rules, year), Panel { caption: "your year {year}", picture }]),
  ])
}

// The ways that a cell can differ from the shed pair's.
table Difference | mark: Char | meaning: Str {
  missing        | '?'        | "missing"
  extra          | '#'        | "too many"
  slanted        | '!'        | "at the wrong slant"
}

fn differing_cells(grown: Antler, shed: Antler, difference: Difference) -> List<Cell> {
  match difference {
    :missing => shed.bone.keys().filter(cell => not grown.bone.has(cell))
    :extra => grown.bone.keys().filter(cell => not shed.bone.has(cell))
    :slanted => grown.bone.keys().filter(cell => {
      shed.bone.has(cell) and grown.mark_at(cell) != shed.mark_at(cell)
    })
  }
}

// Only the right antler is marked, so that the left still shows what grew.
fn mismatch(stag: Stag, rules: Rules, year: Int) -> Text {
  grown = grow(stag.stub, rules, year).antler
  shed = stag.shed(year)
  var picture = Picture(grown), legend = List<Text>()
  for difference in Difference.all {
    cells = differing_cells(grown, shed, difference)
    if cells.is_empty() { continue }
    for cell in cells { picture.put(cell, difference.mark) }
    legend.push("  {difference.mark}  {cells.size.with_noun("cell", "cells")} {difference.meaning}")
  }

  paragraphs([
    goes_wrong(year, "that isn't the pair that he shed"),
    gallery([
      year_before(stag.stub, rules, year),
      Panel { caption: "your year {year}", picture },
      Panel { caption: "his year {year}", picture: Picture(shed) },
    ]),
    "On the right antler:\n{legend.join("\n")}",
  ])
}

fn missed_stars(stag: Stag, rules: Rules, year: Int) -> Text {
  grown = grow(stag.stub, rules, year).antler
  missed = untouched_stars(stag, grown)
  paragraphs([
    goes_wrong(year, "every shed pair matches, but he misses the stars marked ?"),
    under_the_stars(stag, grown).chart(),
    "On the right antler:\n{missed.map(star => "  ?  {place(star)}").join("\n")}",
  ])
}
