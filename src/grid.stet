// The grid that antlers grow on, and the eight directions that a tine can take across it.

// Each cell of a tine takes memory, which runs out long before the grid does.
pub const edge = 1 << 62
pub type Coordinate = Int where -edge <= it <= edge

pub fn off_the_grid() -> never {
  panic("no antler that fits in memory reaches the grid's edge")
}

// Columns count rightward from the middle of the stag's head, and rows upward from the top of it.
pub data Cell { column: Coordinate, row: Coordinate }

// The sky has rows and columns from 1 to this. A made stag has to stay within it, and a picture
// reaches as far, so he's always shown whole.
pub const sky_size = 36

fn cell_at(column: Int, row: Int) -> Cell {
  Cell {
    column: Coordinate.of(column) else off_the_grid(),
    row: Coordinate.of(row) else off_the_grid(),
  }
}

// The headings are listed clockwise. `mark` is how a stroke that goes that way is drawn.
pub table Heading | columns: Int | rows: Int | mark: Char {
  up              | 0            | 1         | '|'
  up_right        | 1            | 1         | '/'
  right           | 1            | 0         | '-'
  down_right      | 1            | -1        | '\\'
  down            | 0            | -1        | '|'
  down_left       | -1           | -1        | '/'
  left            | -1           | 0         | '-'
  up_left         | -1           | 1         | '\\'
}

// A change of heading, in eighths of a circle clockwise, and the symbol that a rule writes it with.
pub table Turn | eighths: Int | symbol: Char {
  left         | -1           | '<'
  straight     | 0            | '^'
  right        | 1            | '>'
}

pub fn Heading.turned(self, turn: Turn) -> Heading {
  // This says where the heading points, so it also checks the order of the table.
  claim match turn {
    :straight => result == self
    :left =>
      result.columns == (@columns - @rows).sign() and result.rows == (@rows + @columns).sign()
    :right =>
      result.columns == (@columns + @rows).sign() and result.rows == (@rows - @columns).sign()
  }

  Heading.all[(Int(self) + turn.eighths).floor_mod(8)]
}

pub fn Heading.mirrored(self) -> Heading {
  claim result.columns == -@columns and result.rows == @rows

  Heading.all[(-Int(self)).floor_mod(8)]
}

// One cell of bone, which grew into `cell` from the neighbor behind it.
pub data Stroke { cell: Cell, heading: Heading }

// Returns the stroke that grows out of this one, after the turn.
pub fn Stroke.next(self, turn: Turn) -> Stroke {
  heading = @heading.turned(turn)
  Stroke { cell: cell_at(@cell.column + heading.columns, @cell.row + heading.rows), heading }
}

// Returns the cell that the stroke grew out of.
pub fn Stroke.start(self) -> Cell {
  cell_at(@cell.column - @heading.columns, @cell.row - @heading.rows)
}
