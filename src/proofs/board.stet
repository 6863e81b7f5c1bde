// The counting arguments behind the board's claims.
part of board

pub proof fn each_square_counts_once() {
  claim map_squares().all_distinct(square => square)
  claim every square: Square { map_squares().has(square) == square.is_on_map() }

  prove every square: Square {
    if square.is_on_map() { map_squares()[square.y * map_width + square.x] == square }
  }
}

// If each item that passes `from` has a partner of its own that passes `to`, as many pass `to`.
proof fn count_by_partners<T: Exact>(
  items: [T],
  from: fn(T) -> Bool,
  to: fn(T) -> Bool,
  partner: fn(T) -> T,
) {
  require items.all_distinct(partner)
  require every item in items {
    if from(item) { items.has(partner(item)) and to(partner(item)) }
  }

  claim items.count(from) <= items.count(to)

  pigeonhole(items.filter(from), partner, items.filter(to))
}

// Unlike `reflect`, this can't overflow, so it has a value inside a count.
spec fn image(strip: Strip, square: Square) -> Square {
  if square.is_on_map() { strip.edge.reflect(square) } else { square }
}

spec fn cloth_landing(board: Board, player: Player, strip: Strip) -> Int {
  map_squares().count(square => board.lifts(player, strip, image(strip, square)))
}

proof fn mirror_image_is_as_large(board: Board, player: Player, strip: Strip) {
  require every square: Square { not board.snags(player, strip, square) }
  claim cloth_landing(board, player, strip) == board.cloth_in(player, strip)

  each_square_counts_once()
  count_by_partners(
    map_squares(),
    square => board.lifts(player, strip, square),
    square => board.lifts(player, strip, image(strip, square)),
    square => image(strip, square),
  )

  count_by_partners(
    map_squares(),
    square => board.lifts(player, strip, image(strip, square)),
    square => board.lifts(player, strip, square),
    square => image(strip, square),
  )
}

pub proof fn new_cloth_is_as_large(board: Board, player: Player, strip: Strip, covered: [Square]) {
  require board.refusal(player, strip) is none, covered.all_distinct(square => square)
  require every square: Square {
    covered.has(square)
      == (square.is_on_map() and board.lifts(player, strip, strip.edge.reflect(square)))
  }

  claim covered.size == board.cloth_in(player, strip)

  mirror_image_is_as_large(board, player, strip)
  each_square_counts_once()
  landed = map_squares().filter(square => board.lifts(player, strip, image(strip, square)))
  pigeonhole(covered, square => square, landed)
  pigeonhole(landed, square => square, covered)
}

proof fn unfolding_adds_its_cloth(
  before: Board,
  after: Board,
  player: Player,
  strip: Strip,
  owner: Player,
) {
  require every square: Square { not before.snags(player, strip, square) }
  require every square in map_squares() {
    source = strip.edge.reflect(square)
    after.at(square) == before.at(if before.lifts(player, strip, source) { source } else { square })
  }

  claim after.cloth_on_map(owner)
    == before.cloth_on_map(owner) + if owner == player { before.cloth_in(player, strip) } else { 0 }

  mirror_image_is_as_large(before, player, strip)
  prove every square in map_squares() {
    not before.snags(player, strip, strip.edge.reflect(square))
  }

  prove every square in map_squares() {
    if before.lifts(player, strip, strip.edge.reflect(square)) { before.at(square) == :meadow }
  }

  if owner == player {
    prove after.cloth_on_map(owner)
      == before.cloth_on_map(owner) + cloth_landing(before, player, strip)
  }
}
