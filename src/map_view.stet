// Draws the part of town that's around the ball. A cell is two columns wide, so it looks square.
import extra/tui { Frame, Style }
import ./cast { Post }
import ./game { Game }
import ./paint { Rgb, bold, ink }
import ./town { District, Point, Tile }

pub const columns = 2 * town.width
pub const rows = 20

table ground_color(district: District) -> Rgb {
  :lane   => (52, 48, 46)
  :market => (58, 48, 38)
  :park   => (36, 56, 40)
  :docks  => (40, 48, 56)
  :school => (46, 44, 56)
}

pub fn draw(game: Game) -> Frame {
  var frame = Frame.new((columns, rows))
  district = town.district_at(game.ball) else District.school
  top = min(district.top - 3, town.height - rows)
  for row in 0..rows {
    for x in 0..town.width {
      (text, style) = scenery(Point { x, y: top + row })
      frame.put(2 * x, row, text, style)
    }
  }

  // Only this district's views are shown, so that the others don't clutter the map.
  posts = game.posts_ahead()
  for post in posts {
    for point in post.view {
      if town.tile_at(point) is :ground { draw_watched(edit frame, point, top, posts) }
    }
  }

  for post in game.lineup { draw_keeper(edit frame, post, top) }
  frame.put(2 * game.ball.x, game.ball.y - top, "@o", bold(paint.night, on: (255, 255, 255)))
  frame
}

fn ground_at(point: Point) -> Rgb { ground_color(town.district_at(point) else District.park) }

fn scenery(point: Point) -> (Str, Style) {
  ground = ground_at(point)
  is_odd = (point.x + point.y) % 2 == 1
  match town.tile_at(point) {
    :ground | :gateway => ("  ", ink(ground, on: ground))
    :spot => ("()", bold(paint.chalk, on: ground))
    :left_lane => ("← ", ink(paint.gray, on: ground))
    :right_lane => (" →", ink(paint.gray, on: ground))
    :pitch =>
      ("  ", ink(ground, on: if point.x / 2 % 2 == 0 { (50, 130, 60) } else { (60, 146, 68) }))
    :water => (if is_odd { "~ " } else { " ~" }, ink((120, 175, 225), on: (28, 70, 120)))
    :flowers =>
      ("*'", ink(if is_odd { (245, 140, 190) } else { (250, 230, 130) }, on: (36, 72, 40)))
    :wall => (if point.y % 2 == 0 { "┬┴" } else { "┴┬" }, paint.brick)
    :roof => ("//", ink((44, 48, 58), on: (92, 100, 122)))
    :house => (if is_odd { "▗▖" } else { "__" }, ink((90, 110, 140), on: (186, 170, 140)))
    :tree => ("▟▙", ink((70, 165, 80), on: ground))
    :hedge => ("▒▒", ink((76, 166, 72), on: (30, 48, 34)))
    :stall => ("█ ", ink((196, 76, 70), on: (224, 214, 196)))
    :crate => ("[]", ink((54, 44, 36), on: (170, 124, 68)))
    :bus => ("▀ ", ink((50, 66, 90), on: (226, 178, 48)))
  }
}

// Ground that's in view is lit, and has a dot for each keeper who can see it.
fn draw_watched(edit frame: Frame, point: Point, top: Int, posts: [Post]) {
  colors = posts.filter_map(post => {
    if post.view.has(point) { paint.shirt_color(post.keeper.shirt) } else { none }
  })

  var lit = ground_at(point)
  for color in colors { lit = paint.tinted(lit, color) }
  frame.put(2 * point.x, point.y - top, "  ", ink(lit, on: lit))
  for i, color in colors {
    frame.put(2 * point.x + i, point.y - top, "·", ink(color, on: lit))
  }
}

fn draw_keeper(edit frame: Frame, post: Post, top: Int) {
  place = post.gate.spot.toward(:up)
  color = paint.shirt_color(post.keeper.shirt)
  (column, row) = (2 * place.x, place.y - top)
  frame.put(column - 1, row, "\\  /", bold(color, on: ground_at(place)))
  frame.put(column, row, post.keeper.initials, bold(paint.night, on: color))
}
