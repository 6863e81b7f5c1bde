import ./positions { all_squares }

fn count_of(board: Board, ground: Ground) -> Int {
  var count = 0
  for y in 0..map_height {
    for x in 0..map_width { count += Int(board.at(Square { x, y }) == ground) }
  }

  count
}

test "both players get the same ground and the same tiny blanket" (number: CountyNumber) {
  board = County.new(number).board
  expect board.score(:you) == 8 and board.score(:rival) == 8
  expect count_of(board, :steeple) == 8 and count_of(board, :pond) >= 4
  for y in 0..16 {
    for x in 0..26 {
      opposite = board.at(Square { x: 25 - x, y: 15 - y })
      match board.at(Square { x, y }) {
        :cloth(:you, shade) => expect opposite == :cloth(:rival, shade)
        :cloth(:rival, shade) => expect opposite == :cloth(:you, shade)
        ground => expect opposite == ground
      }
    }
  }
}

test "a number always gives the same county" {
  expect County.new(7) == County.new(7) and County.new(7).board != County.new(8).board
}

test "each steeple stands in a parish of its own" (number: CountyNumber) {
  county = County.new(number)
  expect Set.of(county.parishes.map(parish => parish.name)).size == 8
  for parish in county.parishes {
    expect county.board.at(parish.steeple) == :steeple
    expect county.parish_at(parish.steeple.step(:east)) == parish.name
  }
}

// A pond is water that's joined side to side.
fn ponds_on(board: Board) -> Int {
  var seen = Set<Square>(), ponds = 0
  for start in all_squares() {
    if board.at(start) != :pond or seen.has(start) { continue }
    ponds += 1
    var unvisited: List<Square> = [start]
    while unvisited.pop() is some(square) {
      if board.at(square) != :pond or seen.has(square) { continue }
      seen.add(square)
      for direction in Direction.all { unvisited.push(square.step(direction)) }
    }
  }

  ponds
}

test "county 2 has four ponds" { expect ponds_on(County.new(2).board) == 4 }

test "ponds never run together" (first: u32) {
  for number in Int(first)..Int(first) + 10 { expect ponds_on(County.new(number).board) == 4 }
}
