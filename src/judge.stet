// Decides whether rules solve a stag, and if they don't, what goes wrong first.
import ./antler { Antler }
import ./grid { Cell }
import ./growth { grow }
import ./rules { Rules }
import ./stags { Stag }

pub type Fault = crossed | mismatched | missed_stars
pub type Verdict = won | wrong(year: Int, fault: Fault) | too_long

pub fn untouched_stars(stag: Stag, antler: Antler) -> List<Cell> {
  stag.stars.filter(star => not antler.bone.has(star))
}

// Returns what's wrong with the antlers of one year.
fn fault_in(stag: Stag, rules: Rules, year: Int) -> Fault? {
  spec grown = grow(stag.stub, rules, year)
  claim (result == :crossed) == (grown.crossings.size > 0)
  claim if result == :mismatched {
    year <= stag.shed_years and not grown.antler.looks_like(stag.shed(year))
  }

  claim if result == :missed_stars {
    year == stag.last_year and any star in stag.stars { not grown.antler.bone.has(star) }
  }

  claim if result is none and year <= stag.shed_years {
    every cell: Cell { grown.antler.mark_at(cell) == stag.shed(year).mark_at(cell) }
  }

  claim if result is none and year == stag.last_year {
    every star in stag.stars { grown.antler.bone.has(star) }
  }

  growth = grow(stag.stub, rules, year)
  if not growth.crossings.is_empty() { return :crossed }
  if year <= stag.shed_years and not growth.antler.looks_like(stag.shed(year)) {
    return :mismatched
  }

  if year == stag.last_year and not untouched_stars(stag, growth.antler).is_empty() {
    return :missed_stars
  }

  none
}

// Rules that are too long are only grown for as long as a shed pair keeps them in check. After that
// the bone could grow with the square of their length.
pub fn judge(stag: Stag, rules: Rules) -> Verdict {
  claim (result is :won)
    == (rules.size() <= stag.allowance
      and every year in 1..=stag.last_year { fault_in(stag, rules, year) is none })
  claim if result is :wrong(year, fault) {
    1 <= year <= stag.last_year
      and fault_in(stag, rules, year) == fault
      and every earlier in 1..year { fault_in(stag, rules, earlier) is none }
  }

  claim if result is :too_long {
    rules.size() > stag.allowance
      and every year in 1..=stag.shed_years { fault_in(stag, rules, year) is none }
  }

  for year in 1..stag.last_year + 1 {
    // The years are tried in order, so the first fault that turns up is the earliest.
    invariant every earlier in 1..year { fault_in(stag, rules, earlier) is none }
    invariant year <= stag.shed_years + 1 or rules.size() <= stag.allowance

    if year > stag.shed_years and rules.size() > stag.allowance { return :too_long }
    if fault_in(stag, rules, year) is some(fault) { return :wrong(year, fault) }
  }

  :won
}
