// What lies on each square of the map, and the moves that change it.
import ./geometry { Edge, Square, Strip, map_height, map_width }

pub type Player = you | rival

// The check that's woven into the cloth. It only serves to make the reflections visible.
pub type Shade = pale | middle | deep

pub type Ground = meadow | steeple | pond | cloth(Player, Shade) | off_map

pub fn Ground.is_cloth_of(self, player: Player) -> Bool {
  self is :cloth(owner, _) and owner == player
}

pub type Refusal = not_an_edge | blocked

const area = map_width * map_height

// The squares are stored row by row.
pub type Board { squares: List<Ground> } where squares.size == area

fn square_at(index: Int) -> Square { Square { x: index % map_width, y: index / map_width } }

pub fn Board.new(ground_at: fn(Square) -> Ground) -> Board {
  Board { squares: List.filled_by(area, index => ground_at(square_at(index))) }
}

pub fn Board.at(self, square: Square) -> Ground {
  if square.is_on_map() { @squares[square.y * map_width + square.x] } else { :off_map }
}

// Whether the player's blanket ends at the edge's line in this lane.
pub fn Board.has_hem(self, player: Player, edge: Edge, lane: Int) -> Bool {
  @at(edge.behind(lane, 0)).is_cloth_of(player) and not @at(edge.ahead(lane, 0)).is_cloth_of(player)
}

// An edge runs from one corner of the blanket to another. There may be notches in between.
pub fn Board.has_edge(self, player: Player, edge: Edge) -> Bool {
  edge.first <= edge.last
    and @has_hem(player, edge, edge.first)
    and not @has_hem(player, edge, edge.first - 1)
    and @has_hem(player, edge, edge.last)
    and not @has_hem(player, edge, edge.last + 1)
}

// Whether unfolding the strip would copy this square.
pub fn Board.lifts(self, player: Player, strip: Strip, square: Square) -> Bool {
  strip.has(square) and @at(square).is_cloth_of(player)
}

// Whether this square's copy would land on anything but open meadow.
pub fn Board.snags(self, player: Player, strip: Strip, square: Square) -> Bool {
  @lifts(player, strip, square) and @at(strip.edge.reflect(square)) != :meadow
}

// Says why the player can't unfold this strip, or returns none if they can.
pub fn Board.refusal(self, player: Player, strip: Strip) -> Refusal? {
  claim (result is none)
    == (@has_edge(player, strip.edge)
      and every square: Square { not @snags(player, strip, square) })

  if not @has_edge(player, strip.edge) { return :not_an_edge }
  for y in 0..map_height {
    for x in 0..map_width {
      if @snags(player, strip, Square { x, y }) { return :blocked }
    }
  }

  none
}

pub fn Board.unfold(edit self, player: Player, strip: Strip) {
  // An unfolding that fits is never refused, and a refusal changes nothing.
  claim succeeds == ((old self).refusal(player, strip) is none)
  claim if fails { self == old self }

  // Each square of cloth in the strip has its mirror image, and there's no other change.
  claim if succeeds {
    every square: Square {
      if (old self).lifts(player, strip, square) {
        @at(strip.edge.reflect(square)) == (old self).at(square)
      }
    }
  }

  claim every square: Square {
    if @at(square) != (old self).at(square) {
      (old self).lifts(player, strip, strip.edge.reflect(square))
    }
  }

  // Nothing but open meadow is ever covered.
  claim every square: Square {
    if (old self).at(square) != :meadow { @at(square) == (old self).at(square) }
  }

  if @refusal(player, strip) is some(reason) { fail reason }
  self = Board.new(square => {
    source = strip.edge.reflect(square)
    @at(if @lifts(player, strip, source) { source } else { square })
  })
}
