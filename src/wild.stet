// The wild stags. Each is the first good one that turns up in a search that's seeded by his number.
// Players know them by number, so an edit that changes the search takes their stags away.
import random { Rng }
import ./design { Design }
import ./grid { Cell }
import ./growth { Stub, grow }
import ./judge { judge }
import ./rules { Kind, Rules }
import ./stags { Stag }

pub const last_number = 9999

// This is only here so that the search is sure to end. A test finds every stag within it.
const max_tries = 100_000

// NOTES.md sets these limits, which keep a wild stag in line with the first ten. None of those has
// a larger allowance, and only The Pricket has fewer stars.
const max_allowance = 14
const min_stars = 3

// Habits with gaps in them: `!` is a veer, `*` is any stroke, and `?` is a stroke or nothing.
// Each has a main beam that keeps growing and forking.
const patterns: List<Text> = [
  "a = *??(!??b)*??a; b = *??b",                     // tines that keep growing
  "a = *?(!?b)*?a; b = ?(!?)*?",                     // tines that fork once
  "a = *??(!?b)*?a; b = *(!?)??b",                   // fronds
  "a = *?(!?b)*?(!?)??a; b = *?b",                   // long tines and spurs
  "a = *?(!?b)??a; b = *?c; c = ?(!?)*?",            // tines that grow, and then fork
  "a = *?(!?b)??(!?c)??a; b = *?b; c = *?",          // two kinds of tine
  "a = *?(!?c)??b; b = ??(!?)*?a; c = *?c",          // a beam that alternates
  "a = *?(!?c)?b; b = *?(!?c)??b; c = *?c",          // a brow tine
  "a = *?(!?c)?b; b = ??(!?d)*?a; c = *?c; d = *?",  // two kinds of tine, in turn
]

// Returns none if no wild stag has this number.
pub fn stag(number: Int) -> Stag? {
  claim if result is some(found) { judge(found, found.habits) is :won }

  if not (1 <= number <= last_number) { return none }
  var rng = random.new(number)

  // The pattern is chosen once, or those that seldom cross would crowd out the rest.
  pattern = pick(edit rng, patterns)
  for _ in 0..max_tries {
    shed_years = 3 + rng.below(2)
    design = Design {
      stub: pick(edit rng, Stub.all),
      shed_years,
      last_year: shed_years + 2,
      name: "Wild {number}",
      habits: Rules.parse(filled_in(pattern, edit rng)) catch _ { continue },
    }

    if not looks_like_an_antler(design) { continue }
    found = design.stag() catch _ { continue }
    if found.allowance > max_allowance or found.stars.size < min_stars { continue }
    if uses_every_rule_early(found) { return found }
  }

  none
}

// Unlike `choice`, `below` is promised to give the same numbers in later releases.
fn pick<T: Copy>(edit rng: Rng, items: [T]) -> T {
  require not items.is_empty()

  items[rng.below(items.size)]
}

fn filled_in(pattern: Str, edit rng: Rng) -> Text {
  var line = ""
  for char in pattern.chars {
    if char == '?' and rng.below(2) == 0 { continue }
    line.push_char(match char {
      '!' => Char(pick(edit rng, "<>".bytes))
      '*' | '?' => Char(pick(edit rng, "^^<>".bytes))
      else => char
    })
  }

  line
}

// These were chosen by eye. An antler has several points, and stands well above the head.
const min_points = 3
const min_height = 6

// It also rises as it spreads, and doesn't lie flat. So all of it is on or above a slope that
// starts a little below the top of the head, and climbs a row for every so many columns.
const slope_first_row = -2
const slope_columns_per_row = 2

fn is_above_the_slope(cell: Cell) -> Bool {
  cell.row >= slope_first_row + cell.column / slope_columns_per_row
}

// Goes by his last shed pair.
fn looks_like_an_antler(design: Design) -> Bool {
  antler = grow(design.stub, design.habits, design.shed_years).antler

  // No stroke droops.
  antler.bone.all((cell, heading) => heading.rows >= 0 and is_above_the_slope(cell))
    and antler.bone.any((cell, _) => cell.row >= min_height)
    and antler.ends().size >= min_points
}

// Each rule is first used before his last shed year, so a later pair shows what it led to. The
// pairs may still fit other rules, as Wild 110's do, and then only his stars tell them apart.
fn uses_every_rule_early(found: Stag) -> Bool {
  var used = Set<Kind>()
  for year in 1..found.shed_years {
    for tip in grow(found.stub, found.habits, year - 1).tips { used.add(tip.kind) }
  }

  used == found.habits.kinds()
}
