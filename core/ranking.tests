type Count = Int where 1 <= it <= 9

test "it agrees with a search of a list" (count: Count, changes: List<(u8, u8)>) {
  var ranking = Ranking.new(count), ranks = List.filled(count, u32(0))
  for (pick, rank) in changes {
    ranking.set(Int(pick) % count, rank % 4)
    ranks[Int(pick) % count] = rank % 4
    expect ranking.best() == ranks.find_where(own => own > 0 and ranks.all(other => other <= own))
  }
}
