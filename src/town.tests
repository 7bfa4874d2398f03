fn reachable_from(start: Point) -> Set<Point> {
  var found = Set.of([start]), waiting: List<Point> = [start]
  while waiting.pop() is some(point) {
    for direction in Direction.all {
      next = point.toward(direction)
      if is_walkable(next) and not found.has(next) {
        found.add(next)
        waiting.push(next)
      }
    }
  }

  found
}

test "the map is a rectangle, and you start in the lane" {
  expect tiles.all(row => row.size == width)
  expect is_walkable(home) and district_at(home) == :lane
}

test "you can walk to every gate of a district, and never out of it" {
  district = each(District.all)
  gates = district.gates()
  found = reachable_from(gates[0].spot)
  expect gates.size >= 2
  expect gates.all(gate => found.has(gate.spot) and found.has(gate.rebound()))
  expect found.all(point => district_at(point) == district)
  if district is :lane { expect found.has(home) }
}

test "each gate leads to the next district, and the last ones to the pitch" {
  district = each(District.all)
  for gate in district.gates() {
    if District.all.get(Int(district) + 1) is some(next) {
      expect reachable_from(gate.beyond()).has(next.gates()[0].spot)
    } else {
      expect tile_at(gate.beyond()) is :pitch and district_at(gate.beyond()) is none
    }
  }
}

test "a spot can only be entered from below" {
  for gate in each(District.all).gates() {
    expect Direction.all.filter(way => is_walkable(gate.spot.toward(way))) == [:down]
  }
}

test "sight ends at its range, and doesn't reach behind the gate" {
  gate = District.lane.gates()[0]
  expect gate.overlooks(gate.spot, 5) and gate.overlooks(gate.mouth().toward(:right, 5), 5)
  expect not gate.overlooks(gate.mouth().toward(:right, 6), 5)
  expect not gate.overlooks(gate.beyond(), 5)
}

test "a hedge hides you, and a pond doesn't" {
  (by_hedge, by_pond) = (District.park.gates()[0], District.park.gates()[1])
  expect by_hedge.overlooks(by_hedge.mouth().toward(:down, 3), 7)
  expect not by_hedge.overlooks(by_hedge.mouth().toward(:down, 5), 7)
  expect by_pond.overlooks(by_pond.mouth().toward(:down, 7), 7)
}
