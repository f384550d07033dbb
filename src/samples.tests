// Spots and panes of glass for any test to start from.
import ./drop { Volume }
import ./glass { Glass, Spot }

pub fn at(column: Int, row: Int) -> Spot { Spot { column, row } }

// Bare glass on which just these raindrops have fallen. Each is a column, a row and a volume.
pub fn glass_with(raindrops: [(Int, Int, Volume)], columns: Size = 20, rows: Size = 10) -> Glass {
  var glass = Glass.new(columns, rows, 1)
  for (column, row, volume) in raindrops { glass.catch_rain(at(column, row), volume) }
  glass
}
