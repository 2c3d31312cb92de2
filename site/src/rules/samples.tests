// Dressings for tests to start from, and plain ways to measure them.
import ./dressing { Amounts, Content, Dressing, is_oil, vinegar }
import ./grid

// A jar that's filled to a depth of `rows`, with content(x, y) in each cell.
pub fn painted(rows: Int, content: fn(Int, Int) -> Content) -> Dressing {
  var mix = Dressing()
  for y in 0..rows {
    for x in 0..grid.columns { mix.add_liquid(grid.place(x, y), content(x, y)) }
  }

  mix
}

// What's in the cells, counted one by one.
pub fn counted(mix: Dressing) -> Amounts {
  Amounts {
    oil: mix.contents.count(is_oil),
    vinegar: mix.contents.count(content => content == vinegar),
    mustard: mix.coats.sum(coat => Int(coat)) + mix.loose.sum(grains => Int(grains)),
  }
}

pub fn oil_places(mix: Dressing) -> List<grid.Place> {
  List.filled_by(grid.cell_count, at => grid.Place(at)).filter(at => is_oil(mix.contents[at]))
}

pub fn border_length(mix: Dressing) -> Int { oil_places(mix).count(at => mix.is_border(at)) }

// The average column and row of the oil.
pub fn oil_center(mix: Dressing) -> (Int, Int) {
  places = oil_places(mix)
  x = places.sum(at => Int(grid.column_of(at))) / places.size
  y = places.sum(at => Int(grid.row_of(at))) / places.size
  (x, y)
}
