// The grid of cells inside a jar. Rows are counted from the bottom, so y runs up.

pub const columns = 88
pub const rows = 120

// A margin of cells that never hold anything surrounds the jar, so code can look this far from any
// liquid without testing for an edge.
pub const margin = 4
pub const width = columns + 2 * margin
pub const height = rows + 2 * margin
pub const cell_count = width * height

// A cell's position in the list of all cells, including the margin's.
pub type Place = Int where 0 <= it < cell_count

pub type Column = Int where -margin <= it < columns + margin
pub type Row = Int where -margin <= it < rows + margin

pub fn place(x: Column, y: Row) -> Place { (y + margin) * width + x + margin }

// The place of the nth cell to be filled, as a jar fills from the bottom.
pub fn nth_place(n: Size) -> Place { place(n % columns, n / columns) }

pub fn column_of(at: Place) -> Column { at % width - margin }

pub fn row_of(at: Place) -> Row { at / width - margin }

// What's added to a place to reach one of its eight neighbors.
pub type Step = i32 where -width - 1 <= it <= width + 1

pub const right: Step = 1
pub const left: Step = -1
pub const up: Step = width
pub const down: Step = -width
pub const sides: [Step; 4] = [right, up, left, down]

pub const around: [Step; 8] = [
  right,
  up + right,
  up,
  up + left,
  left,
  down + left,
  down,
  down + right,
]

pub fn are_neighbors(a: Place, b: Place) -> Bool {
  apart = max(a, b) - min(a, b)
  apart == 1 or width - 1 <= apart <= width + 1
}

expect column_of(place(5, 7)) == 5 and row_of(place(5, 7)) == 7
expect around.all(step => are_neighbors(place(5, 7), place(5, 7) + step))
expect not are_neighbors(place(columns - 1, 0), place(0, 1))
