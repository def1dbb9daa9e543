// Applies rules to every tip of an antler at once, year after year.
import ./antler { Antler }
import ./grid { Cell, Heading, Stroke }
import ./plan { Plan, pen_after, planned, year_after }
import ./rules { Kind, Rule, Rules, open_forks_in }

// The stub of bone that a right antler grows from. Stubs differ only in which way they point.
pub table Stub | heading: Heading {
  upright      | :up
  leaning      | :up_right
}

// Every stub is in this cell, and ends in a tip of this kind.
const stub_cell = Cell { column: 2, row: 1 }
pub const first_kind: Kind = 'a'

// A tip sits at the end of a stroke, and faces the same way.
pub data Tip { kind: Kind, on: Stroke }

// `crossings` has the cell where each tine was stopped because it would have crossed another.
pub data Growth { year: Int, antler: Antler, tips: List<Tip>, crossings: List<Cell> }

// Only planned strokes have grown, and a crossing is only reported where the plan has one. If none
// is reported, the plan has none, and all of it has grown.
pub spec fn Growth.keeps_to(self, plan: Plan) -> Bool {
  is_planned = every cell, heading in @antler.bone { plan.strokes.has(Stroke { cell, heading }) }
  are_crossings_real = every cell in @crossings {
    any at, stroke in plan.strokes { stroke.cell == cell and plan.crosses_at(at) }
  }

  is_whole = every stroke in plan.strokes { @antler.bone.get(stroke.cell) == stroke.heading }
  is_planned
    and are_crossings_real
    and if @crossings.is_empty() { plan.is_clear() and is_whole and @tips == plan.tips }
}

// Returns the antler of the given year, or of the first year in which tines cross if that's
// earlier. Year 0 is the bare stub.
pub fn grow(stub: Stub, rules: Rules, years: Int) -> Growth {
  claim result.keeps_to(planned(stub, rules, result.year))
  claim if result.crossings.is_empty() {
    result.year == max(years, 0)
  } else {
    1 <= result.year <= years
  }

  claim every earlier in 0..result.year { planned(stub, rules, earlier).is_clear() }

  stroke = Stroke { cell: stub_cell, heading: stub.heading }
  var growth = Growth {
    year: 0,
    antler: Antler.new(),
    tips: [Tip { kind: first_kind, on: stroke }],
    crossings: [],
  }

  if not growth.antler.add(stroke) { panic("a stub is to the right of the middle") }

  while growth.year < years and growth.crossings.is_empty() {
    invariant 0 <= growth.year <= max(years, 0) and (growth.year > 0 or growth.crossings.is_empty())
    invariant growth.keeps_to(planned(stub, rules, growth.year))

    // Growth stops at a crossing, so the year that it reports is the first to have one.
    invariant every earlier in 0..growth.year { planned(stub, rules, earlier).is_clear() }

    growth.pass_year(rules)
  }

  growth
}

fn Growth.pass_year(edit self, rules: Rules) {
  claim @year == old @year + 1
  claim every plan: Plan {
    if (old self).keeps_to(plan) { @keeps_to(year_after(plan.strokes, old @tips, rules)) }
  }

  @year += 1
  last_years_tips = replace(edit @tips, [])
  for at, tip in last_years_tips {
    invariant every plan: Plan {
      if (old self).keeps_to(plan) {
        @keeps_to(year_after(plan.strokes, last_years_tips[..at], rules))
      }
    }

    if rules.get(tip.kind) is some(rule) { @follow(rule, tip.on) } else { @tips.push(tip) }
  }
}

fn Growth.follow(edit self, rule: Rule, from: Stroke) {
  claim every plan: Plan {
    if (old self).keeps_to(plan) { @keeps_to(plan.plus(pen_after(rule.symbols, from).drawn)) }
  }

  // The latest stroke of the tine that's growing. It's none once that tine has been stopped.
  var end: Stroke? = from
  var fork_points = List<Stroke?>()
  for at, symbol in rule.symbols {
    // Each tine is where the plan's pen is, unless a crossing has stopped it.
    spec pen = pen_after(rule.symbols[..at], from)

    invariant every plan: Plan {
      if (old self).keeps_to(plan) { @keeps_to(plan.plus(pen.drawn)) }
    }

    invariant fork_points.size == pen.forks.size == open_forks_in(rule.symbols[..at])
    invariant if end is none { not @crossings.is_empty() } else { end == pen.end }
    invariant every depth, point in fork_points {
      if point is none { not @crossings.is_empty() } else { point == pen.forks[depth] }
    }

    match symbol {
      :stroke(turn) => if end is some(stroke) { end = @try_stroke(stroke.next(turn)) }
      :tip(kind) => if end is some(stroke) { @tips.push(Tip { kind, on: stroke }) }
      :fork_start => fork_points.push(end)
      :fork_end => end = fork_points.pop() else panic("a rule only closes forks that it opened")
    }
  }
}

fn Growth.try_stroke(edit self, stroke: Stroke) -> Stroke? {
  claim if (old @antler).has_room_for(stroke) {
    result == stroke and @crossings == old @crossings
  } else {
    result is none and @crossings == old @crossings + [stroke.cell]
  }

  claim every plan: Plan {
    if (old self).keeps_to(plan) { @keeps_to(plan.plus(Plan { strokes: [stroke] })) }
  }

  if @antler.add(stroke) { return stroke }
  @crossings.push(stroke.cell)
  none
}
