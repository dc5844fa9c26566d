// Why joining only gives up at a dead end. A closed loop leaves each spot as often as it arrives,
// so if no wall is left to lead on from the end of the path, there was one too few to begin with.
part of loops

spec fn is_chain(path: [Wall]) -> Bool {
  every i in 1..path.size { identical(path[i - 1].to, path[i].from) }
}

// A chain leaves each spot that it arrives at, apart from its two ends.
proof fn chain_surplus(path: [Wall], spot: Spot) {
  require is_chain(path) and path.size > 0
  claim surplus(path, spot)
    == Int(identical(path[path.size - 1].to, spot)) - Int(identical(path[0].from, spot))

  if path.size > 1 { chain_surplus(path[..path.size - 1], spot) }
}

proof fn closes(path: [Wall], closed: Loop, done: [Wall]) {
  require is_chain(path) and path.size > 0 and identical(path[0].from, path[path.size - 1].to)
  require identical(closed.spots[..], path.map(it => it.from)[..])
  claim identical(sides(closed), path.map(ends)[..])
  claim every spot: Spot { surplus(done + path, spot) == surplus(done, spot) } by {
    chain_surplus(path, spot)
  }
}

proof fn is_stuck(done: [Wall], path: [Wall], left: [Wall], walls: [Wall]) {
  require is_permutation(done + path + left, walls) and is_chain(path) and path.size > 0
  require surplus(done, path[path.size - 1].to) == 0
  require not identical(path[0].from, path[path.size - 1].to)
  require every wall in left { not identical(wall.from, path[path.size - 1].to) }
  claim has_dead_end(walls)

  last = path[path.size - 1]
  chain_surplus(path, last.to)
}
