// Makes a new stag out of a stub, some years, a name and his habits.
import ./grid { Cell, sky_size }
import ./growth { Stub, grow }
import ./judge { judge }
import ./rules { Rules }
import ./stags { Stag }

pub const max_last_year = 8
pub const max_name_size = 30
pub const max_habits_size = 30
const max_stars = 7

pub data Design { stub: Stub, shed_years: Int, last_year: Size, name: Text, habits: Rules }
  where 1 <= shed_years < last_year <= max_last_year

// Reads words such as `leaning 3 5 The Thorn`.
pub fn Design.parse(text: Str, habits: Rules) -> Design? {
  words = text.split(' ').filter(word => not word.is_empty())
  [stub_word, shed_word, last_word, _, ..] = words else return none
  stub = try Stub.from_name(stub_word.lower_ascii())
  shed_years = try shed_word.to_int()
  last_year = try last_word.to_int()
  if not (1 <= shed_years < last_year <= max_last_year) { return none }

  name = words[3..].join(" ")
  is_plain = name.bytes.all(byte => byte is 'a'..='z' | 'A'..='Z' | '0'..='9' | ' ')
  if not is_plain or name.size > max_name_size { return none }
  Design { stub, shed_years, last_year, name, habits }
}

// Why a design makes no stag.
pub type Flaw = wrong_size | crosses(year: Int) | leaves_the_sky(year: Int) | grows_nothing

pub fn Design.stag(self) -> Stag {
  claim if succeeds { judge(result, result.habits) is :won }
  claim if fails :crosses(year) { not grow(@stub, @habits, year).crossings.is_empty() }

  allowance = @habits.size()
  if not (1 <= allowance <= max_habits_size) { fail Flaw.wrong_size }
  for year in 1..@last_year + 1 {
    invariant every earlier in 1..year { grow(@stub, @habits, earlier).crossings.is_empty() }

    growth = grow(@stub, @habits, year)
    if not growth.crossings.is_empty() { fail Flaw.crosses(year) }
    if not growth.antler.bone.all((cell, _) => is_in_sky(cell)) { fail Flaw.leaves_the_sky(year) }
  }

  // The latest stroke always ends a tine, so there's a new end if anything at all has grown.
  shed = grow(@stub, @habits, @shed_years).antler
  last = grow(@stub, @habits, @last_year).antler
  new_ends = last.ends().filter(cell => not shed.bone.has(cell))
  if new_ends.is_empty() { fail Flaw.grows_nothing }

  Stag {
    name: @name,
    story: "He came in from the forest, and keeps his habits to himself.",
    stub: @stub,
    habits: @habits,
    shed_years: @shed_years,
    last_year: @last_year,
    allowance,
    stars: stars_among(new_ends),
    hints: [],
  }
}

fn is_in_sky(cell: Cell) -> Bool { 1 <= cell.row <= sky_size and 1 <= cell.column <= sky_size }

// Spreads the stars evenly over the cells, from the lowest to the highest.
fn stars_among(cells: [Cell]) -> List<Cell> {
  require not cells.is_empty()
  claim every star in result { cells.has(star) }

  sorted = cells.sorted_by(cell => (cell.row, cell.column))
  var stars = List<Cell>()
  for step in 0..max_stars {
    stars.push_unique(sorted[step * (sorted.size - 1) / (max_stars - 1)])
  }

  stars
}
