// The counting arguments behind the board's claims, and why `has_room` is the right test.
part of board

pub proof fn each_square_counts_once() {
  claim map_squares().all_distinct(square => square)
  claim every square: Square { map_squares().has(square) == square.is_on_map() }

  prove every square: Square {
    if square.is_on_map() { map_squares()[square.y * map_width + square.x] == square }
  }
}

// If each item that passes `from` has a partner of its own that passes `to`, as many pass `to`.
proof fn count_by_partners<T: Exact>(
  items: [T],
  from: fn(T) -> Bool,
  to: fn(T) -> Bool,
  partner: fn(T) -> T,
) {
  require items.all_distinct(partner)
  require every item in items {
    if from(item) { items.has(partner(item)) and to(partner(item)) }
  }

  claim items.count(from) <= items.count(to)

  pigeonhole(items.filter(from), partner, items.filter(to))
}

// Unlike `reflect`, this can't overflow, so it has a value inside a count.
spec fn image(strip: Strip, square: Square) -> Square {
  if square.is_on_map() { strip.edge.reflect(square) } else { square }
}

spec fn cloth_landing(board: Board, player: Player, strip: Strip) -> Int {
  map_squares().count(square => board.lifts(player, strip, image(strip, square)))
}

proof fn mirror_image_is_as_large(board: Board, player: Player, strip: Strip) {
  require every square: Square { not board.snags(player, strip, square) }
  claim cloth_landing(board, player, strip) == board.cloth_in(player, strip)

  each_square_counts_once()
  count_by_partners(
    map_squares(),
    square => board.lifts(player, strip, square),
    square => board.lifts(player, strip, image(strip, square)),
    square => image(strip, square),
  )

  count_by_partners(
    map_squares(),
    square => board.lifts(player, strip, image(strip, square)),
    square => board.lifts(player, strip, square),
    square => image(strip, square),
  )
}

pub proof fn new_cloth_is_as_large(board: Board, player: Player, strip: Strip, covered: [Square]) {
  require board.refusal(player, strip) is none, covered.all_distinct(square => square)
  require every square: Square {
    covered.has(square)
      == (square.is_on_map() and board.lifts(player, strip, strip.edge.reflect(square)))
  }

  claim covered.size == board.cloth_in(player, strip)

  mirror_image_is_as_large(board, player, strip)
  each_square_counts_once()
  landed = map_squares().filter(square => board.lifts(player, strip, image(strip, square)))
  pigeonhole(covered, square => square, landed)
  pigeonhole(landed, square => square, covered)
}

proof fn unfolding_adds_its_cloth(
  before: Board,
  after: Board,
  player: Player,
  strip: Strip,
  owner: Player,
) {
  require every square: Square { not before.snags(player, strip, square) }
  require every square in map_squares() {
    source = strip.edge.reflect(square)
    after.at(square) == before.at(if before.lifts(player, strip, source) { source } else { square })
  }

  claim after.cloth_on_map(owner)
    == before.cloth_on_map(owner) + if owner == player { before.cloth_in(player, strip) } else { 0 }

  mirror_image_is_as_large(before, player, strip)
  prove every square in map_squares() {
    not before.snags(player, strip, strip.edge.reflect(square))
  }

  prove every square in map_squares() {
    if before.lifts(player, strip, strip.edge.reflect(square)) { before.at(square) == :meadow }
  }

  if owner == player {
    prove after.cloth_on_map(owner)
      == before.cloth_on_map(owner) + cloth_landing(before, player, strip)
  }
}

pub proof fn meadow_means_room(board: Board, player: Player, square: Square, direction: Direction) {
  require board.borders_meadow(player, square, direction)
  claim board.has_room(player)
}

// Whether `after` is `before` with any number of holes snipped in either blanket.
spec fn is_snipped_from(after: Board, before: Board) -> Bool {
  every square: Square {
    after.at(square) == before.at(square)
      or (before.at(square) is :cloth(_, _) and after.at(square) == :molehill)
  }
}

// Without room, no amount of snipping lets a player unfold.
pub proof fn snipping_makes_no_room(board: Board, snipped: Board, player: Player, strip: Strip) {
  require not board.has_room(player), is_snipped_from(snipped, board)
  claim snipped.refusal(player, strip) is not none

  corner = strip.edge.behind(strip.edge.first, 0)
  prove not board.borders_meadow(player, corner, strip.edge.facing)
  prove if snipped.has_edge(player, strip.edge) { snipped.snags(player, strip, corner) }
}

// With room, two snips are enough. They go on each side of a square that has meadow ahead of it,
// which then unfolds by itself.
pub proof fn two_snips_free_a_square(board: Board, snipped: Board, player: Player, edge: Edge) {
  require edge.first == edge.last
  require board.borders_meadow(player, edge.behind(edge.first, 0), edge.facing)
  require every square: Square {
    is_beside = square == edge.behind(edge.first - 1, 0) or square == edge.behind(edge.first + 1, 0)
    ground = board.at(square)
    snipped.at(square) == if is_beside and ground.is_cloth_of(player) { :molehill } else { ground }
  }

  claim snipped.refusal(player, Strip { edge, depth: 1 }) is none

  strip = Strip { edge, depth: 1 }
  freed = edge.behind(edge.first, 0)
  prove snipped.at(freed).is_cloth_of(player) and snipped.at(edge.reflect(freed)) == :meadow
  left = edge.behind(edge.first - 1, 0)
  right = edge.behind(edge.first + 1, 0)
  prove snipped.at(left) == :molehill or snipped.at(left) == board.at(left)
  prove snipped.at(right) == :molehill or snipped.at(right) == board.at(right)
  prove not snipped.at(left).is_cloth_of(player) and not snipped.at(right).is_cloth_of(player)
  prove snipped.has_edge(player, edge)
  prove every square: Square {
    if strip.has(square) { square == freed }
  }
}
