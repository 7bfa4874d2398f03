fn reachable_from(start: Point) -> Set<Point> {
  var found = Set.of([start]), waiting: List<Point> = [start]
  while waiting.pop() is some(point) {
    for direction in Direction.all {
      next = point.toward(direction)
      if is_walkable(next) and not found.has(next) {
        found.add(next)
        waiting.push(next)
      }
    }
  }

  found
}

test "the map is a rectangle, and you start in the lane" {
  expect tiles.all(row => row.size == width)
  expect is_walkable(home) and district_at(home) == :lane
}

test "you can walk to every gate of a district, and never out of it" {
  district = each(District.all)
  gates = district.gates()
  found = reachable_from(gates[0].spot)
  expect gates.size >= 2
  expect gates.all(gate => found.has(gate.spot) and found.has(gate.rebound()))
  expect found.all(point => district_at(point) == district)
  if district is :lane { expect found.has(home) }
}

test "each gate leads to the next district, and the last ones to the pitch" {
  district = each(District.all)
  for gate in district.gates() {
    if District.all.get(Int(district) + 1) is some(next) {
      expect reachable_from(gate.beyond()).has(next.gates()[0].spot)
    } else {
      expect tile_at(gate.beyond()) is :pitch and district_at(gate.beyond()) is none
    }
  }
}

test "a spot can only be entered from below" {
  for gate in each(District.all).gates() {
    expect Direction.all.filter(way => is_walkable(gate.spot.toward(way))) == [:down]
  }
}

test "sight ends at its range, and doesn't reach behind the gate" {
  gate = District.lane.gates()[0]
  expect gate.overlooks(gate.spot, 5) and gate.overlooks(gate.mouth().toward(:right, 5), 5)
  expect not gate.overlooks(gate.mouth().toward(:right, 6), 5)
  expect not gate.overlooks(gate.beyond(), 5)
}

test "a hedge hides you, and a pond doesn't" {
  (by_hedge, by_pond) = (District.park.gates()[0], District.park.gates()[1])
  expect by_hedge.overlooks(by_hedge.mouth().toward(:down, 3), 7)
  expect not by_hedge.overlooks(by_hedge.mouth().toward(:down, 5), 7)
  expect by_pond.overlooks(by_pond.mouth().toward(:down, 7), 7)
}

// Walls, roofs, houses, trees, hedges, stalls, crates and the bus, as they're drawn on the map.
const solid_symbols = "#RhTHMCB"

test "solid things block the view, and water and flowers don't" {
  tile = each(Tile.all)
  expect tile.blocks_sight == solid_symbols.char_list().has(tile.symbol)
}

// How near the straight line between two cells comes to the middle of anything solid.
fn clearance(from: Point, to: Point) -> F64 {
  (dx, dy) = (F64(to.x - from.x), F64(to.y - from.y))
  var nearest = F64.infinity()
  for y in min(from.y, to.y)..=max(from.y, to.y) {
    for x, symbol in drawing.lines()[y].char_list() {
      if not solid_symbols.char_list().has(symbol) { continue }
      (px, py) = (F64(x - from.x), F64(y - from.y))
      along = ((px * dx + py * dy) / max(dx * dx + dy * dy, 1.0)).clamp(0.0, 1.0)
      nearest = min(nearest, ((px - along * dx).powi(2) + (py - along * dy).powi(2)).sqrt())
    }
  }

  nearest
}

test "nobody sees through the middle of anything solid, or misses a cell in the open" {
  range = each(5, 6, 7)
  for gate in each(District.all).gates() {
    (eye, view) = (gate.mouth(), gate.view(range))
    for cell in reachable_from(eye) {
      distance = F64((cell.x - eye.x).pow(2) + (cell.y - eye.y).pow(2)).sqrt()
      if distance > F64(range) + 0.5 {
        expect not view.has(cell)
        continue
      }

      // A line that only grazes something may go either way.
      gap = clearance(eye, cell)
      if gap < 0.35 { expect not view.has(cell) }
      if gap > 0.5 { expect view.has(cell) }
    }
  }
}

// The map below a gate, with a + on each free cell that's within sight.
fn picture_of_view(gate: Gate, range: Int) -> Text {
  view = gate.view(range)
  rows = List.filled_by(range + 2, row => {
    symbols = List.filled_by(width, x => {
      cell = Point { x, y: gate.spot.y + row }
      if is_walkable(cell) and view.has(cell) { "+" } else { "{tile_at(cell).symbol}" }
    })

    symbols.join("")
  })

  rows.join("\n")
}

test "crates cast shadows, alike on the left and on the right" {
  expect picture_of_view(District.docks.gates()[1], 7) == """
    ~~~<o>~~~~~<+>~~~~~<o>~~~
    #....+++++++++++++++....#
    #....+++++++++++++++....#
    #....++.C+++++++C.++....#
    #.......C+++++++C.......#
    #.CC....+++++++++.....CC#
    #......++++CCC++++......#
    #.....~~+++...+++~~.....#
    #.....~~.........~~.....#
    """
}

test "the bus and a house cast shadows" {
  expect picture_of_view(District.school.gates()[0], 7) == """
    #####<+>#########<o>#####
    #+++++++++++++..........#
    #+++++++++++++..........#
    #++++++++++RRR..........#
    #+T++++++++hhh........T.#
    #.++++++++++............#
    #+++BBBB++++.....HHH....#
    #.++....+++.............#
    #.......**.....**.......#
    """
}
