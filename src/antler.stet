// The bone of a stag's right antler, which never crosses itself or its mirror image on the left.
import ./grid { Cell, Heading, Stroke }

// A cell is a key, so no two strokes can end in the same one.
pub type Antler { pub readonly bone: Map<Cell, Heading> }
  claim every cell, heading in @bone { is_right_of_middle(cell, heading) }
  claim every cell, heading in @bone {
    every other, other_heading in @bone {
      cell == other or not share_midpoint(cell, heading, other, other_heading)
    }
  }

// The left antler is all in negative columns, so a stroke that stays in positive ones can't meet
// it.
pub spec fn is_right_of_middle(cell: Cell, heading: Heading) -> Bool {
  cell.column > 0 and cell.column - heading.columns > 0
}

// Strokes join neighboring cells, so two that meet away from their ends meet at their midpoints.
pub spec fn share_midpoint(a: Cell, a_heading: Heading, b: Cell, b_heading: Heading) -> Bool {
  2 * a.column - a_heading.columns == 2 * b.column - b_heading.columns
    and 2 * a.row - a_heading.rows == 2 * b.row - b_heading.rows
}

pub fn Antler.new() -> Antler {
  claim result.bone.is_empty()

  Antler { bone: Map() }
}

pub spec fn Antler.has_room_for(self, stroke: Stroke) -> Bool {
  is_right_of_middle(stroke.cell, stroke.heading) and every cell, heading in @bone {
    cell != stroke.cell and not share_midpoint(cell, heading, stroke.cell, stroke.heading)
  }
}

// Adds the stroke and returns true, unless it would cross a tine of either antler.
pub fn Antler.add(edit self, stroke: Stroke) -> Bool {
  claim result == (old self).has_room_for(stroke)
  claim if result { @bone.get(stroke.cell) == stroke.heading }
  claim every cell: Cell {
    (result and cell == stroke.cell) or @bone.get(cell) == (old @bone).get(cell)
  }

  start = stroke.start()
  end = stroke.cell
  if start.column <= 0 or end.column <= 0 or @bone.has(end) { return false }

  // The other diagonal of the stroke's square runs between these corners, in either direction.
  beside = Cell { column: end.column, row: start.row }
  above = Cell { column: start.column, row: end.row }
  if @has_stroke(beside, above) or @has_stroke(above, beside) or @has_stroke(end, start) {
    return false
  }

  @bone[end] = stroke.heading
  true
}

fn Antler.has_stroke(self, from: Cell, to: Cell) -> Bool {
  @bone.get(to) is some(heading) and Stroke { cell: to, heading }.start() == from
}

// Returns the cells that no stroke grows on from.
pub fn Antler.ends(self) -> List<Cell> {
  claim every cell in result { @bone.has(cell) }

  starts = Set.of(@bone.map((cell, heading) => Stroke { cell, heading }.start()))
  @bone.keys().filter(cell => not starts.has(cell))
}

// Returns what a drawing of the antler shows in the cell.
pub fn Antler.mark_at(self, cell: Cell) -> Char? {
  claim result == match @bone.get(cell) {
    none => none
    some(heading) if heading.columns == 0 => '|'
    some(heading) if heading.rows == 0 => '-'
    some(heading) => if heading.columns == heading.rows { '/' } else { '\\' }
  }

  @bone.get(cell)?.mark
}

// Compares the drawings. They don't show which way a stroke grew, or out of which tine.
pub fn Antler.looks_like(self, other: Antler) -> Bool {
  claim result == every cell: Cell { @mark_at(cell) == other.mark_at(cell) }

  @bone.all((cell, _) => @mark_at(cell) == other.mark_at(cell))
    and other.bone.all((cell, _) => @bone.has(cell))
}
