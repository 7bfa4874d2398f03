import ./helpers/player { Player, style_in }
import ./helpers/tip_follower

// Checks every free cell of the map against the views that decide what the keepers learn.
fn expect_views_dotted(trip: Game) {
  var player = Player.resume(trip)
  cells = player.cells()

  // The ball says which part of town is on the screen.
  ball_row =
    cells.find_where(row => row[2 * trip.ball.x].symbol == '@') else panic("there's no ball")
  district = town.district_at(trip.ball) else panic("the trip is over")
  for y in 0..town.height {
    for x in 0..town.width {
      point = Point { x, y }
      if town.district_at(point) != district or town.tile_at(point) is not :ground { continue }
      row = ball_row + y - trip.ball.y
      expect 1 <= row <= rows
      if point == trip.ball { continue }

      dots = cells[row][2 * x..2 * x + 2].filter(cell => cell.symbol == '·')
      watchers = trip.lineup.filter(post => post.view.has(point))
      expect dots.map(dot => dot.style.color)
        == watchers.map(post => ink(paint.shirt_color(post.keeper.shirt)).color)
    }
  }

  for post in trip.lineup.filter(post => post.keeper.district == district) {
    (row, column) = (ball_row + post.gate.spot.y - trip.ball.y, 2 * post.gate.spot.x)
    expect "{cells[row][column].symbol}{cells[row][column + 1].symbol}" == "()"
    expect "{cells[row - 1][column].symbol}{cells[row - 1][column + 1].symbol}"
      == post.keeper.initials
  }
}

test "ground has a dot in the color of each keeper who sees it, and no others" (day: u8) {
  var trip = Game.new(day)
  while not trip.is_over() {
    expect_views_dotted(trip)
    tip_follower.beat(edit trip, trip.posts_ahead()[0])
  }
}

test "nothing that blocks the view is drawn as open ground" {
  y = each(0..town.height)
  for x in 0..town.width {
    point = Point { x, y }
    if town.tile_at(point).blocks_sight { expect not scenery(point).0.is_blank() }
  }
}

test "in 16 colors, the park's hedges and trees stand out from its grass" {
  (tile, point) = each((Tile.hedge, Point { x: 3, y: 37 }), (Tile.tree, Point { x: 8, y: 35 }))
  expect town.tile_at(point) == tile
  grass = style_in(:ansi16, scenery(point.toward(:up)).1).background
  expect style_in(:ansi16, scenery(point).1).color != grass
}

test "the keepers of a district all have different colors" {
  district = each(District.all)
  keepers = cast.Keeper.all.filter(keeper => keeper.district == district)
  expect Set.of(keepers.map(keeper => paint.shirt_color(keeper.shirt))).size == keepers.size
}
