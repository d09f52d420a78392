// Lays a row out by screen column, so that what lines up for the person drawing lines up here too.
import ./mark { Mark }

// A wide symbol's mark fills two columns, and an invisible one's fills none.
pub type Screen { by_column: List<Mark> }

// There's a mark and a width for each symbol.
pub fn Screen.of(marks: [Mark], widths: [Size]) -> Screen {
  require marks.size == widths.size

  var by_column = List<Mark>()
  by_column.reserve(marks.size)
  for at, mark in marks {
    for _ in 0..widths[at] { by_column.push(mark) }
  }

  Screen { by_column }
}

pub spec fn are_left_to_right(columns: [Int]) -> Bool {
  every at, column in columns {
    every earlier in 0..at { columns[earlier] < column }
  }
}

// Returns the column of each wall.
pub fn Screen.walls(self) -> List<Int> {
  claim are_left_to_right(result)

  var walls = List<Int>()
  for column, mark in @by_column {
    if mark.is_wall { walls.push(column) }
  }

  walls
}

// Returns what's in each column from `left` to `right`, including both. The line may end sooner.
pub fn Screen.strip(self, left: Int, right: Int) -> List<Mark> {
  List.filled_by<Mark>(right - left + 1, at => @by_column.get(left + at) else :space)
}
