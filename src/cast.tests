test "every gate has one keeper, and every wall a sleepy one" (day: Int) {
  posts = lineup(day)
  expect posts.map(post => post.gate) == District.all.flat_map(district => district.gates())
  expect Keeper.all.all(keeper => posts.count(post => post.keeper == keeper) == 1)
  expect posts.all(post => town.district_at(post.gate.spot) == post.keeper.district)
  for district in District.all {
    expect posts.count(post => post.keeper.district == district and post.is_sleepy) == 1
  }
}

test "a day's lineup repeats, and other days have others" {
  expect lineup(7) == lineup(7) and lineup(7) != lineup(8)
}

test "a sleepy keeper is always weaker" {
  post = Post(each(Keeper.all), District.lane.gates()[0])
  expect Post { ..post, is_sleepy: true }.reach() < post.reach()
}

test "friends wear the same shirt" {
  expect Keeper.all.filter(other => Keeper.pip.is_friend_of(other)) == [:mabel, :gran, :juno, :sis]
  expect not Keeper.all.any(other => Keeper.biscuit.is_friend_of(other))
}

// guess.run_up takes the last notes to be your last steps, without looking for a gap.
test "a keeper always sees the last three steps onto their spot" {
  keeper = each(Keeper.all)
  ways_back = [town.Direction.down, each(town.Direction.all), each(town.Direction.all)]
  for gate in keeper.district.gates() {
    post = Post(keeper, gate)
    var cell = gate.spot
    expect post.view.has(cell)
    for direction in ways_back {
      if town.is_walkable(cell.toward(direction)) { cell = cell.toward(direction) }
      expect post.view.has(cell)
    }
  }
}

test "nobody sees home, or any spot but their own" {
  keeper = each(Keeper.all)
  for gate in keeper.district.gates() {
    view = Post(keeper, gate).view
    expect view.filter(cell => town.tile_at(cell) is :spot or cell == town.home).keys()
      == [gate.spot]
  }
}
