// What rules call for, if nothing were ever in a tine's way. It's only used in claims, as the
// standard that growth is held to.
import ./antler { is_right_of_middle, share_midpoint }
import ./grid { Cell, Stroke, Turn, edge }
import ./growth { Stub, Tip }
import ./rules { Rules, Symbol }

// A plan has to say something at the grid's edge, though no antler gets there.
spec fn fitted(number: Int) -> Int { max(-edge, min(number, edge)) }

pub spec fn onward(stroke: Stroke, turn: Turn) -> Stroke {
  heading = stroke.heading.turned(turn)
  column = fitted(stroke.cell.column + heading.columns)
  Stroke { cell: Cell { column, row: fitted(stroke.cell.row + heading.rows) }, heading }
}

// The strokes that an antler should have, in the order that they grow, and the tips that it's left
// with.
pub spec data Plan { strokes: List<Stroke> = [], tips: List<Tip> = [] }

pub spec fn Plan.plus(self, more: Plan) -> Plan {
  Plan { strokes: @strokes + more.strokes, tips: @tips + more.tips }
}

// What a pen has drawn, the stroke that it's on, and those that its open forks began from.
pub spec data Pen { drawn: Plan, end: Stroke, forks: List<Stroke> }

pub spec fn pen_after(symbols: [Symbol], from: Stroke) -> Pen {
  symbol = symbols.last() else return Pen { drawn: Plan {}, end: from, forks: [] }
  pen = pen_after(symbols[..symbols.size - 1], from)
  match symbol {
    :stroke(turn) => {
      end = onward(pen.end, turn)
      Pen { ..pen, drawn: pen.drawn.plus(Plan { strokes: [end] }), end }
    }
    :tip(kind) => Pen { ..pen, drawn: pen.drawn.plus(Plan { tips: [Tip { kind, on: pen.end }] }) }
    :fork_start => Pen { ..pen, forks: pen.forks + [pen.end] }
    :fork_end => {
      end = pen.forks.last() else return pen
      Pen { ..pen, end, forks: pen.forks[..pen.forks.size - 1] }
    }
  }
}

// What one tip becomes in a year. If it has no rule, it stays as it is.
pub spec fn sprouted(tip: Tip, rules: Rules) -> Plan {
  rule = rules.get(tip.kind) else return Plan { tips: [tip] }
  pen_after(rule.symbols, tip.on).drawn
}

// Each of the tips sprouts once, just as it would alone, and the new tips don't.
pub spec fn year_after(strokes: [Stroke], tips: [Tip], rules: Rules) -> Plan {
  Plan {
    strokes: strokes + tips.flat_map(tip => sprouted(tip, rules).strokes),
    tips: tips.flat_map(tip => sprouted(tip, rules).tips),
  }
}

pub spec fn planned(stub: Stub, rules: Rules, year: Int) -> Plan {
  if year <= 0 {
    stroke = Stroke { cell: Cell { column: 2, row: 1 }, heading: stub.heading }
    return Plan { strokes: [stroke], tips: [Tip { kind: 'a', on: stroke }] }
  }

  last = planned(stub, rules, year - 1)
  year_after(last.strokes, last.tips, rules)
}

// The stroke at this position reaches the middle, or meets an earlier one.
pub spec fn Plan.crosses_at(self, at: Int) -> Bool {
  require 0 <= at < @strokes.size

  stroke = @strokes[at]
  not is_right_of_middle(stroke.cell, stroke.heading) or any other in @strokes[..at] {
    other.cell == stroke.cell
      or share_midpoint(other.cell, other.heading, stroke.cell, stroke.heading)
  }
}

pub spec fn Plan.is_clear(self) -> Bool {
  every at in 0..@strokes.size { not @crosses_at(at) }
}
