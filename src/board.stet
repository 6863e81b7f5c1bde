// What lies on each square of the map, and the moves that change it.
import ./geometry { Direction, Edge, Square, Strip, map_height, map_width }

part proofs/board

pub type Player = you | rival

// The check that's woven into the cloth. It only serves to make the reflections visible.
pub type Shade = pale | middle | deep

pub type Ground = meadow | steeple | pond | molehill | cloth(Player, Shade) | off_map

pub fn Ground.is_cloth_of(self, player: Player) -> Bool {
  self is :cloth(owner, _) and owner == player
}

pub type Refusal = not_an_edge | blocked | not_own_cloth

const area = map_width * map_height

// The squares are stored row by row.
pub type Board { squares: List<Ground> } where squares.size == area

fn square_at(index: Int) -> Square { Square { x: index % map_width, y: index / map_width } }

// Each square of the map, once.
pub spec fn map_squares() -> List<Square> {
  claim result.size == area
  claim every index in 0..area { result[index] == square_at(index) }

  range_list(0, area).map(index => Square { x: index % map_width, y: index / map_width })
}

pub fn Board.new(ground_at: fn(Square) -> Ground) -> Board {
  Board { squares: List.filled_by(area, index => ground_at(square_at(index))) }
}

pub fn Board.at(self, square: Square) -> Ground {
  if square.is_on_map() { @squares[square.y * map_width + square.x] } else { :off_map }
}

pub spec fn Board.cloth_on_map(self, player: Player) -> Int {
  map_squares().count(square => @at(square) is :cloth(owner, _) and owner == player)
}

// The number of squares of meadow that the player's blanket covers.
pub fn Board.score(self, player: Player) -> Size {
  claim result == @cloth_on_map(player)

  @squares.count(ground => ground.is_cloth_of(player))
}

// A square of meadow can be covered once, and then snipped once.
spec fn uses_left(ground: Ground) -> Int {
  if ground is :meadow { 2 } else if ground is :cloth(_, _) { 1 } else { 0 }
}

// Every unfolding and every snip lowers this.
pub spec fn Board.most_moves_left(self) -> Int {
  claim result >= 0

  @squares.sum(uses_left)
}

// Whether the player's blanket ends at the edge's line in this lane.
pub fn Board.has_hem(self, player: Player, edge: Edge, lane: Int) -> Bool {
  @at(edge.behind(lane, 0)).is_cloth_of(player) and not @at(edge.ahead(lane, 0)).is_cloth_of(player)
}

// An edge runs from one corner of the blanket to another. There may be notches in between.
pub fn Board.has_edge(self, player: Player, edge: Edge) -> Bool {
  edge.first <= edge.last
    and @has_hem(player, edge, edge.first)
    and not @has_hem(player, edge, edge.first - 1)
    and @has_hem(player, edge, edge.last)
    and not @has_hem(player, edge, edge.last + 1)
}

// Whether unfolding the strip would copy this square.
pub fn Board.lifts(self, player: Player, strip: Strip, square: Square) -> Bool {
  strip.has(square) and @at(square).is_cloth_of(player)
}

pub spec fn Board.cloth_in(self, player: Player, strip: Strip) -> Int {
  map_squares().count(square => @lifts(player, strip, square))
}

// Whether this square's copy would land on anything but open meadow.
pub fn Board.snags(self, player: Player, strip: Strip, square: Square) -> Bool {
  @lifts(player, strip, square) and @at(strip.edge.reflect(square)) != :meadow
}

// Says why the player can't unfold this strip, or returns none if they can.
pub fn Board.refusal(self, player: Player, strip: Strip) -> Refusal? {
  claim (result is none)
    == (@has_edge(player, strip.edge)
      and every square: Square { not @snags(player, strip, square) })
  claim if @has_edge(player, strip.edge) { result is none | some(:blocked) }

  if not @has_edge(player, strip.edge) { return :not_an_edge }
  for y in 0..map_height {
    // The prover can find these invariants, but only by a long search that small edits upset.
    invariant every square: Square {
      if square.y < y { not @snags(player, strip, square) }
    }

    for x in 0..map_width {
      // The same goes for this row so far.
      invariant every square: Square {
        if square.y == y and square.x < x { not @snags(player, strip, square) }
      }

      if @snags(player, strip, Square { x, y }) { return :blocked }
    }
  }

  none
}

pub fn Board.unfold(edit self, player: Player, strip: Strip) {
  // An unfolding that fits is never refused, and a refusal changes nothing.
  claim succeeds == ((old self).refusal(player, strip) is none)
  claim if fails { self == old self }

  // Each square of cloth in the strip has its mirror image, and there's no other change.
  claim if succeeds {
    every square: Square {
      if (old self).lifts(player, strip, square) {
        @at(strip.edge.reflect(square)) == (old self).at(square)
      }
    }
  }

  claim every square: Square {
    if @at(square) != (old self).at(square) {
      (old self).lifts(player, strip, strip.edge.reflect(square))
    }
  }

  // Nothing but open meadow is ever covered.
  claim every square: Square {
    if (old self).at(square) != :meadow { @at(square) == (old self).at(square) }
  }

  // The player gains as much cloth as the strip has, and the other's is the same as it was.
  claim if succeeds {
    every owner: Player {
      gain = if owner == player { (old self).cloth_in(player, strip) } else { 0 }
      @cloth_on_map(owner) == (old self).cloth_on_map(owner) + gain
    }
  }

  claim if succeeds { @most_moves_left() < (old self).most_moves_left() }

  if @refusal(player, strip) is some(reason) { fail reason }
  self = Board.new(square => {
    source = strip.edge.reflect(square)
    @at(if @lifts(player, strip, source) { source } else { square })
  })

  // The square in front of the edge's first corner is always covered.
  spec corner = strip.edge.behind(strip.edge.first, 0)
  spec covered = strip.edge.reflect(corner)
  prove (old self).lifts(player, strip, corner) and not (old self).snags(player, strip, corner)
  prove (old self).at(covered) == :meadow and @at(covered).is_cloth_of(player)
  prove every index in 0..area {
    uses_left(@squares[index]) <= uses_left((old self).squares[index])
  }

  proof unfolding_adds_its_cloth(old self, self, player, strip, :you)
  proof unfolding_adds_its_cloth(old self, self, player, strip, :rival)
}

// A molehill comes up through the hole. If the square could be covered again, the game could go on
// for ever.
pub fn Board.snip(edit self, player: Player, hole: Square) {
  claim succeeds == (old self).at(hole).is_cloth_of(player)
  claim if fails { self == old self }
  claim if succeeds {
    every square: Square {
      @at(square) == if square == hole { :molehill } else { (old self).at(square) }
    }
  }

  claim if succeeds {
    every owner: Player {
      @cloth_on_map(owner) == (old self).cloth_on_map(owner) - Int(owner == player)
    }
  }

  claim if succeeds { @most_moves_left() < (old self).most_moves_left() }

  if not @at(hole).is_cloth_of(player) { fail Refusal.not_own_cloth }
  @squares[hole.y * map_width + hole.x] = :molehill
  prove every owner: Player {
    @score(owner) == (old self).score(owner) - Int(owner == player)
  }
}

// Whether this is the player's cloth, with open meadow next to it in this direction.
pub fn Board.borders_meadow(self, player: Player, square: Square, direction: Direction) -> Bool {
  @at(square).is_cloth_of(player) and @at(square.step(direction)) == :meadow
}

fn Board.is_on_frontier(self, player: Player, square: Square) -> Bool {
  claim result == any direction: Direction { @borders_meadow(player, square, direction) }

  Direction.all.any(direction => @borders_meadow(player, square, direction))
}

// Whether the player could still unfold, after as many snips as it takes. That comes down to having
// cloth beside open meadow, as `snipping_makes_no_room` and `two_snips_free_a_square` prove.
pub fn Board.has_room(self, player: Player) -> Bool {
  claim result == any square: Square { @is_on_frontier(player, square) }

  for y in 0..map_height {
    invariant every square: Square {
      if square.y < y { not @is_on_frontier(player, square) }
    }

    for x in 0..map_width {
      if @is_on_frontier(player, Square { x, y }) { return true }
    }
  }

  false
}
