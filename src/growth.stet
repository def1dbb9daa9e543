// Applies rules to every tip of an antler at once, year after year.
import ./antler { Antler }
import ./grid { Cell, Heading, Stroke }
import ./rules { Kind, Rule, Rules }

// The stub of bone that a right antler grows from, and the kind of the tip that it starts with.
pub table Stub | heading: Heading {
  upright      | :up
  leaning      | :up_right
}

const stub_cell = Cell { column: 2, row: 1 }
pub const first_kind: Kind = 'a'

// A tip sits at the end of a stroke, and faces the same way.
pub data Tip { kind: Kind, on: Stroke }

// `crossings` has the cell where each tine was stopped because it would have crossed another.
pub data Growth { year: Int, antler: Antler, tips: List<Tip>, crossings: List<Cell> }

// Returns the antler of the given year, or of the first year in which tines cross if that's
// earlier. Year 0 is the bare stub.
pub fn grow(stub: Stub, rules: Rules, years: Int) -> Growth {
  stroke = Stroke { cell: stub_cell, heading: stub.heading }
  var growth = Growth {
    year: 0,
    antler: Antler.new(),
    tips: [Tip { kind: first_kind, on: stroke }],
    crossings: [],
  }

  if not growth.antler.add(stroke) { panic("a stub is to the right of the middle") }

  while growth.year < years and growth.crossings.is_empty() { growth.pass_year(rules) }

  growth
}

fn Growth.pass_year(edit self, rules: Rules) {
  @year += 1
  last_years_tips = replace(edit @tips, [])
  for tip in last_years_tips {
    if rules.get(tip.kind) is some(rule) { @follow(rule, tip.on) } else { @tips.push(tip) }
  }
}

fn Growth.follow(edit self, rule: Rule, from: Stroke) {
  // The latest stroke of the tine that's growing. It's none once that tine has been stopped.
  var end: Stroke? = from
  var fork_points = List<Stroke?>()
  for symbol in rule.symbols {
    match symbol {
      :stroke(turn) => if end is some(stroke) { end = @try_stroke(stroke.next(turn)) }
      :tip(kind) => if end is some(stroke) { @tips.push(Tip { kind, on: stroke }) }
      :fork_start => fork_points.push(end)
      :fork_end => end = fork_points.pop() else panic("a rule only closes forks that it opened")
    }
  }
}

fn Growth.try_stroke(edit self, stroke: Stroke) -> Stroke? {
  if @antler.add(stroke) { return stroke }
  @crossings.push(stroke.cell)
  none
}
