// Reads the map back from a frame's runs, for the tests of several modules.
import extra/tui { Color, Run }
import ./house { Spot }

pub data Square { glyph: Text, background: Color }

// These are written out again, so that a test notices if the map changes one.
pub const lit_floor = Color.numbered(58)
pub const dark_gap = Color.numbered(236)
pub const dark_basket = Color.numbered(52)

// What's drawn on each square of a map that starts on the first of these rows.
pub fn of(rows: [List<Run>]) -> Map<Spot, Square> {
  var squares = Map<Spot, Square>()
  for y in 0..house.height {
    var column = 0
    for run in rows[y] {
      background = run.style.background
      for char in run.text.chars {
        if column >= 2 * house.width { break }

        edit square = squares.get_or_insert(Spot(column / 2, y), Square { glyph: "", background })
        expect square.background == background
        square.glyph.push_char(char)
        column += tui.display_width("{char}")
      }
    }
  }

  squares
}
