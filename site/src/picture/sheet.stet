// The cells of all the jars, as the GPU is given them.
import gpu
import ../rules/grid
import ../rules/lineup { jar_count }
import ../snapshot { Cell }

// The jars' grids are stacked into one sheet, with their margins between them.
pub const sheet_width = grid.width
pub const sheet_height = grid.height * jar_count

pub type Sheet { words: gpu.Buffer<u32> }

// Each word is a Cell's bits.
pub fn Sheet.of(words: [u32]) -> Sheet { Sheet { words: gpu.Buffer.of(words) } }

// Past an edge of the sheet, this is the nearest cell inside it.
inline fn index_of(x: i32, y: i32) -> i32 {
  y.clamp(0, sheet_height - 1) * sheet_width + x.clamp(0, sheet_width - 1)
}

pub inline fn Sheet.at(self, x: i32, y: i32) -> Cell {
  Cell { bits: @words.items()[index_of(x, y)] }
}

// Whether the cell is oil that lies against vinegar or against another droplet.
pub inline fn Sheet.is_border(self, x: i32, y: i32) -> Bool {
  cell = @at(x, y)
  beside = [@at(x - 1, y), @at(x + 1, y), @at(x, y - 1), @at(x, y + 1)]
  cell.is_oil() and beside.any(other => other.has_liquid() and other.content() != cell.content())
}
