import colors { ColorSupport }
import ./helpers/player { Cell, Player, style_in }
import ./helpers/seasons
import ./helpers/tip_follower

const palettes: [ColorSupport; 3] = [:ansi16, :ansi256, :true_color]

// Each character that's drawn in the course of a whole trip, in each style that it has.
fn cells_of_trip(day: u32) -> Set<Cell> {
  var viewer = Player.open(day), drawn = Set<Cell>()
  for keys in ["", " q", " "] { collect(edit viewer, keys, edit drawn) }
  for step in tip_follower.grand_tour(day).steps {
    viewer.app.step(step.direction)
    if step.outcome is :walked {
      if viewer.app.game.facing() is not none { collect(edit viewer, "", edit drawn) }
    } else {
      // The replay's start and end, the inspector, and then the street or the finish.
      for keys in ["", " ", "i", " "] { collect(edit viewer, keys, edit drawn) }
    }
  }

  expect viewer.app.screen is :finish
  drawn
}

// The same for the last finish of a season, its town talk and a notebook with nights in it.
fn cells_of_season() -> Set<Cell> {
  var viewer = Player.resume(seasons.after_days(5)), drawn = Set<Cell>()
  for keys in ["", "t", "ti"] { collect(edit viewer, keys, edit drawn) }
  drawn
}

fn collect(edit viewer: Player, keys: Str, edit drawn: Set<Cell>) {
  _ = viewer.press(keys)
  for row in viewer.cells() { drawn.extend(row.filter(cell => cell.symbol != ' ')) }
}

test "no character on any screen is the color of its background, however few colors there are" {
  set_time_limit(120s)
  drawn = cells_of_trip(u32(each(1..=3))).union(cells_of_season())
  for palette in palettes {
    hidden = drawn.filter(cell => {
      shown = style_in(palette, cell.style)
      shown.color == shown.background
    })

    expect (palette, hidden.map(cell => cell.symbol)) == (palette, [])
  }
}

test "shirts can be told apart, however few colors there are" {
  palette = each(palettes)
  shown = Shirt.all.map(shirt => style_in(palette, ink(shirt_color(shirt))).color)
  expect Set.of(shown).size == Shirt.all.size
}
