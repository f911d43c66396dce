// Plans a lookout on a small island, and asks how tall a mast the harbor needs to be seen from it.

import viewshed { Cell, Grid, Horizon, Observer, Sight, Spacing, View }

// Each digit is a height in tens of meters, ~ is the sea, and ? was under a cloud.
const survey = """
  ~~~~~~~~~~~~~~~~~~~~~~~~~~~~
  ~~~111111~~~~~~~~112211~~~~~
  ~~12222221111111234553211~~~
  ~1233443322111124678753211~~
  ~12345654321111357997532111~
  ~12345654321112356875422111~
  ~12334443221111234543211111~
  ~~122332211111112222211111~~
  ~~~112221111??11111111111~~~
  ~~~~~111111???1111122211~~~~
  ~~~~~~~~11111111112343211~~~
  ~~~~~~~~~~~~~~~~~1122211~~~~
  ~~~~~~~~~~~~~~~~~~~~~~~~~~~~
  """

fn height_of(symbol: u8) -> i32? {
  if symbol == '~' { 0 } else { 10 * i32(try symbol.to_digit(10)) }
}

table symbol_for(sight: Sight) -> Str {
  :visible   => "#"
  :hidden(_) => "."
  :unknown   => "?"
}

fn print_map(view: View, viewpoint: Cell) {
  Console.print("@ lookout   # visible   . hidden   ? unknown")
  for row in 0..view.rows {
    symbols = List.filled_by(view.columns, column => {
      cell = Cell { column, row }
      if cell == viewpoint { "@" } else { symbol_for(view.at(cell)) }
    })

    Console.print(symbols.join(" "))
  }
}

fn describe_sight(sight: Sight) -> Text {
  match sight {
    :visible => "is in plain view"
    :unknown => "needs a better survey"
    :hidden(obstruction) => {
      ridge = "column {obstruction.ridge.column}, row {obstruction.ridge.row}"
      doubt = if obstruction.crosses_gap { "at least " } else { "" }
      "is behind the ridge at {ridge}, and needs a mast of {doubt}{obstruction.extra_height} m"
    }
  }
}

fn describe_horizon(horizon: Horizon) -> Text {
  match horizon {
    :known(crest) => "{crest.elevation_degrees.to_fixed(1)}°, {crest.distance.to_fixed(0)} m away"
    :at_least(crest) => "{crest.elevation_degrees.to_fixed(1)}° or higher"
    :unknown => "unknown"
  }
}

fn main() {
  grid = Grid.from_rows(survey.lines().map(line => line.bytes.map(height_of)), Spacing.square(100))
  lookout = Observer {
    viewpoint: Cell { column: 6, row: 5 },
    eye_height: 15,
    planet_radius: viewshed.optical_earth_radius_meters,
  }

  view = viewshed.view(grid, lookout, bearing_count: 12)
  print_map(view, lookout.viewpoint)
  Console.print("\nThe harbor {describe_sight(view.at(Cell { column: 26, row: 5 }))}.")
  Console.print("\nBearing  Horizon")
  for point in view.skyline {
    bearing = point.bearing_degrees.to_fixed(0).pad_start(6)
    Console.print("{bearing}°  {describe_horizon(point.horizon)}")
  }
}
