// The town's map: what stands where, and what can be seen from each gate. You start at the bottom,
// and every district ends in a wall whose gates lead up to the next.

pub table Direction | dx: Int | dy: Int | arrow: Str {
  left              | -1      | 0       | "←"
  right             | 1       | 0       | "→"
  up                | 0       | -1      | "↑"
  down              | 0       | 1       | "↓"
}

pub data Point { x: Int, y: Int }

pub fn Point.toward(self, direction: Direction, steps: Int = 1) -> Point {
  Point { x: @x + direction.dx * steps, y: @y + direction.dy * steps }
}

pub table Tile | symbol: Char | blocks_sight: Bool {
  ground       | '.'          | false
  spot         | 'o'          | false
  left_lane    | '<'          | false
  right_lane   | '>'          | false
  gateway      | '-'          | false
  pitch        | ':'          | false
  water        | '~'          | false
  flowers      | '*'          | false
  wall         | '#'          | true
  roof         | 'R'          | true
  house        | 'h'          | true
  tree         | 'T'          | true
  hedge        | 'H'          | true
  stall        | 'M'          | true
  crate        | 'C'          | true
  bus          | 'B'          | true
}

const drawing = """
  TTTTTTTTTTTTTTTTTTTTTTTTT
  T:::::::::::::::::::::::T
  T:::::::::::::::::::::::T
  #####---#########---#####
  #####<o>#########<o>#####
  #.......................#
  #.......................#
  #..........RRR..........#
  #.T........hhh........T.#
  #.......................#
  #...BBBB.........HHH....#
  #.......................#
  #.......**.....**.......#
  #RRRR...**.....**...RRRR#
  #hhhh...............hhhh#
  #.......................#
  #.......................#
  ~~~---~~~~~---~~~~~---~~~
  ~~~<o>~~~~~<o>~~~~~<o>~~~
  #.......................#
  #.......................#
  #.......C.......C.......#
  #.......C.......C.......#
  #.CC..................CC#
  #..........CCC..........#
  #.....~~.........~~.....#
  #.....~~.........~~.....#
  #RRR..~~..RRRRR..~~..RRR#
  #hhh......hhhhh......hhh#
  #.......................#
  #.......................#
  HHH---HHHHH---HHHHH---HHH
  HHH<o>HHHHH<o>HHHHH<o>HHH
  H.......................H
  H.......................H
  H.......T.......T.......H
  H.......................H
  H..HHH....~~~~~....HHH..H
  H........~~~~~~~........H
  H.........~~~~~.........H
  H.**...T.........T...**.H
  H.**.......HHH.......**.H
  H....T.............T....H
  H.......................H
  H.......................H
  RRR---RRRRR---RRRRR---RRR
  hhh<o>hhhhh<o>hhhhh<o>hhh
  #.......................#
  #.......................#
  #......MM.......MM......#
  #.......................#
  #.......................#
  #.MMM.....MMMMM.....MMM.#
  #.......................#
  #......C....~....C......#
  #.MMM......~~~......MMM.#
  #...........~...........#
  #.......................#
  #.......................#
  #####---#########---#####
  #####<o>#########<o>#####
  #.......................#
  #.......................#
  #...........T...........#
  #.**.................**.#
  #.......................#
  #...HHHH.........HHHH...#
  #.......................#
  #RRRR..RRR.....RRR..RRRR#
  #hhhh..hhh.....hhh..hhhh#
  #.......................#
  #..T......RRRRR......T..#
  #.........hhhhh.........#
  #########################
  """

const tiles: List<List<Tile>> = drawing.lines().map(line => line.char_list().map(tile_for))

fn tile_for(symbol: Char) -> Tile {
  Tile.all.first_where(tile => tile.symbol == symbol) else panic("the map has an unknown symbol")
}

pub const width = 25
pub const height = tiles.size
pub const home = Point { x: 12, y: 70 }

// Everything off the map is wall.
pub fn tile_at(point: Point) -> Tile {
  row = tiles.get(point.y) else return :wall
  row.get(point.x) else :wall
}

pub fn is_walkable(point: Point) -> Bool {
  claim result == (tile_at(point).symbol is '.' | 'o')

  // No wall has a gap.
  claim if result {
    every district: District { point.y != district.top }
  }

  tile_at(point) is :ground | :spot
}

// `top` is the first of the two rows of the wall that ends the district.
pub table District | title: Str       | top: Int {
  lane             | "Pudding Lane"   | 59
  market           | "The Market"     | 45
  park             | "Duck Park"      | 31
  docks            | "The Docks"      | 17
  school           | "The Old School" | 3
}

// Returns none on the pitch, which is beyond the last wall.
pub fn district_at(point: Point) -> District? {
  District.all.first_where(district => point.y >= district.top)
}

// The keeper stands above the spot, which can only be entered from the mouth, below it.
pub data Gate { spot: Point }

pub fn Gate.mouth(self) -> Point { @spot.toward(:down) }

// Where you end up if you get past.
pub fn Gate.beyond(self) -> Point { @spot.toward(:up, 2) }

// Where the ball rolls back to after a save.
pub fn Gate.rebound(self) -> Point { @spot.toward(:down, 3) }

// From left to right.
pub fn District.gates(self) -> List<Gate> {
  claim every gate in result { gate.spot.y == @top + 1 }

  var gates = List<Gate>()
  for x in 0..width {
    spot = Point { x, y: @top + 1 }
    if tile_at(spot) is :spot { gates.push(Gate { spot }) }
  }

  gates
}

// All that a keeper who sees `range` cells can see. They look out from the gate's mouth.
pub fn Gate.view(self, range: Int) -> Set<Point> {
  var view = Set<Point>()
  for y in @spot.y..=@mouth().y + range {
    for x in 0..width {
      if @overlooks(Point { x, y }, range) { view.add(Point { x, y }) }
    }
  }

  view
}

fn Gate.overlooks(self, point: Point, range: Int) -> Bool {
  if point == @spot { return true }
  eye = @mouth()
  (dx, dy) = (point.x - eye.x, point.y - eye.y)

  // Adding `range` rounds the circle off, so that it has no lone cell at each tip.
  dy >= 0 and dx * dx + dy * dy <= range * range + range and is_clear_between(eye, point)
}

fn is_clear_between(from: Point, to: Point) -> Bool {
  (dx, dy) = (to.x - from.x, to.y - from.y)
  length = max(dx.abs(), dy.abs())
  for i in 1..length {
    x = from.x + rounded_ratio(dx * i, length)
    y = from.y + rounded_ratio(dy * i, length)
    if tile_at(Point { x, y }).blocks_sight { return false }
  }

  true
}

// Halves round away from zero, so that shadows fall alike on the left and on the right.
fn rounded_ratio(a: Int, b: Int) -> Int { a.sign() * ((2 * a.abs() + b) / (2 * b)) }
