test "every gate has one keeper, and every wall a sleepy one" (day: Int) {
  posts = lineup(day)
  expect posts.map(post => post.gate) == District.all.flat_map(district => district.gates())
  expect Keeper.all.all(keeper => posts.count(post => post.keeper == keeper) == 1)
  expect posts.all(post => town.district_at(post.gate.spot) == post.keeper.district)
  for district in District.all {
    expect posts.count(post => post.keeper.district == district and post.is_sleepy) == 1
  }
}

test "a day's lineup repeats, and other days have others" {
  expect lineup(7) == lineup(7) and lineup(7) != lineup(8)
}

test "a sleepy keeper is always weaker" {
  post = Post(each(Keeper.all), District.lane.gates()[0])
  expect Post { ..post, is_sleepy: true }.reach() < post.reach()
}

test "friends wear the same shirt" {
  expect Keeper.all.filter(other => Keeper.pip.is_friend_of(other)) == [:mabel, :gran, :juno, :sis]
  expect not Keeper.all.any(other => Keeper.biscuit.is_friend_of(other))
}
