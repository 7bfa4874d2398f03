test "every gate has one keeper, and every wall a sleepy one" (day: Int) {
  posts = lineup(day)
  expect posts.map(post => post.gate) == District.all.flat_map(district => district.gates())
  expect Keeper.all.all(keeper => posts.count(post => post.keeper == keeper) == 1)
  expect posts.all(post => town.district_at(post.gate.spot) == post.keeper.district)
  for district in District.all {
    expect posts.count(post => post.keeper.district == district and post.is_sleepy) == 1
  }
}

test "a day's lineup repeats, and other days have others" {
  expect lineup(7) == lineup(7) and lineup(7) != lineup(8)
}

test "a sleepy keeper is always weaker" {
  post = Post(each(Keeper.all), District.lane.gates()[0])
  expect Post { ..post, is_sleepy: true }.lead_to_fool() < post.lead_to_fool()
}

// The lead that fools a keeper after no defeats, and after each of four.
fn leads(keeper: Keeper, is_sleepy: Bool) -> List<Int> {
  post = Post(keeper, keeper.district.gates()[0], is_sleepy)
  List.filled_by(5, defeats => Post { ..post, defeats }.lead_to_fool())
}

test leads {
  :pip, false     => [4, 6, 8, 10, 12]
  :pip, true      => [3, 4, 6, 7, 8]
  :gran, true     => [8, 10, 11, 12, 14]
  :ledger, false  => [3, 5, 7, 9, 11]
  :dot, false     => [4, 6, 7, 7, 7]
  :dot, true      => [3, 4, 6, 7, 7]
  :biscuit, false => [7, 7, 7, 7, 7]
  :biscuit, true  => [5, 6, 7, 7, 7]
  :warden, false  => [3, 4, 4, 4, 4]
  :warden, true   => [2, 4, 4, 4, 4]
}

// These two show that no keeper's lead stops sooner than it has to.
test "the only step onto a spot is ↑, so 8 steps can't give a lead of 8" {
  spot = each(District.all.flat_map(district => district.gates())).spot
  expect town.Direction.all.filter(way => town.is_walkable(spot.toward(way, -1))) == [:up]
}

test "after his save, Warden Grudge sees you turn before you've gone 5 steps to one side" {
  post = Post(:warden, each(District.park.gates()))
  side = each(town.Direction.left, town.Direction.right)
  expect not town.is_walkable(post.gate.rebound().toward(side, 4))
  for steps in 0..4 {
    cell = post.gate.rebound().toward(side, steps)
    ways_on = town.Direction.all.map(way => cell.toward(way)).filter(next => town.is_walkable(next))
    expect ways_on.all(next => post.view.has(next))
  }
}

test "friends wear the same shirt" {
  expect Keeper.all.filter(other => Keeper.pip.is_friend_of(other)) == [:mabel, :gran, :juno, :sis]
  expect not Keeper.all.any(other => Keeper.biscuit.is_friend_of(other))
}

// guess.run_up takes the last notes to be your last steps, without looking for a gap.
test "a keeper always sees the last three steps onto their spot" {
  keeper = each(Keeper.all)
  ways_back = [town.Direction.down, each(town.Direction.all), each(town.Direction.all)]
  for gate in keeper.district.gates() {
    post = Post(keeper, gate)
    var cell = gate.spot
    expect post.view.has(cell)
    for direction in ways_back {
      if town.is_walkable(cell.toward(direction)) { cell = cell.toward(direction) }
      expect post.view.has(cell)
    }
  }
}

test "nobody sees home, or any spot but their own" {
  keeper = each(Keeper.all)
  for gate in keeper.district.gates() {
    view = Post(keeper, gate).view
    expect view.filter(cell => town.tile_at(cell) is :spot or cell == town.home).keys()
      == [gate.spot]
  }
}
