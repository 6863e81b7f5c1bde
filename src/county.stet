// Lays out a county from its number. The map looks the same when it's turned upside down, so both
// players have the same ground.
import random
import ./board { Board, Ground, Shade }
import ./geometry { Direction, Square, map_height, map_width }

pub type CountyNumber = Int where 0 <= it

// It's short enough to pass on to a friend.
pub fn random_number() -> CountyNumber { Random.below(100_000) }

// A parish is the land that's nearer to its steeple than to any other.
pub data Parish { name: Text, steeple: Square } where steeple.is_on_map()

pub data County { number: CountyNumber, board: Board, parishes: List<Parish> }
  where parishes.size > 0

const parish_names: List<Text> = [
  "Little Snoring", "Great Napping", "Nether Crumpet", "Upper Scone", "Much Buttering",
  "Pickle St Mary", "Wasp Magna", "Long Drizzle", "Hamper Green", "Chipping Saucer",
  "Thermos Parva", "Cress End", "Market Trifle", "Steeple Gherkin",
]

// Each of these has a twin in the other half of the county.
const pond_count = 2
const steeple_count = 4

// Nothing stands this near to a blanket's middle, so that its first unfolding is easy.
const clearing_radius = 3

// The blanket has a corner missing, so that its reflections differ from it.
const first_blanket: List<(Int, Int, Shade)> = [
  (-1, -1, :middle),
  (0, -1, :pale),
  (-1, 0, :middle),
  (0, 0, :pale),
  (1, 0, :pale),
  (-1, 1, :deep),
  (0, 1, :middle),
  (1, 1, :middle),
]

fn twin(square: Square) -> Square {
  Square { x: map_width - 1 - square.x, y: map_height - 1 - square.y }
}

// The number of a chess king's moves from one square to the other.
fn distance(a: Square, b: Square) -> Int { max((a.x - b.x).abs(), (a.y - b.y).abs()) }

// There are 248 sites at first. A pond rules out at most 15 and a steeple 25, so some always
// remain.
fn elbow_room(feature: Ground) -> Int {
  if feature is :steeple { 2 } else { 1 }
}

type Survey { rng: random.Rng, home: Square, features: Map<Square, Ground> = Map() }

fn Survey.is_outside_clearings(self, square: Square) -> Bool {
  min(distance(square, @home), distance(square, twin(@home))) > clearing_radius
}

// Chooses a square away from the map's edge, the blankets and the other features.
fn Survey.choose_site(edit self) -> Square {
  var sites = List<Square>()
  for y in 1..map_height - 1 {
    for x in 1..map_width - 1 {
      site = Square { x, y }
      is_alone = distance(site, twin(site)) > 2
        and @features.all((taken, ground) => distance(site, taken) > elbow_room(ground))
      if is_alone and @is_outside_clearings(site) { sites.push(site) }
    }
  }

  @rng.choice(sites) else panic("a county has room for all of its features")
}

fn Survey.add_pair(edit self, square: Square, ground: Ground) {
  @features[square] = ground
  @features[twin(square)] = ground
}

// A pond is a square and some of its neighbors.
fn Survey.dig_pond(edit self) {
  middle = @choose_site()
  @add_pair(middle, :pond)
  for direction in @rng.sample(Direction.all, 2) {
    bank = middle.step(direction)
    joins_another =
      Direction.all.any(side => { bank.step(side) != middle and @features.has(bank.step(side)) })

    if @is_outside_clearings(bank) and not joins_another { @add_pair(bank, :pond) }
  }
}

pub fn County.new(number: CountyNumber) -> County {
  var rng = random.new(number)
  names = rng.sample(parish_names, 2 * steeple_count)
  home = Square { x: 3, y: rng.between(3, map_height - 4) }
  var survey = Survey { rng, home }, parishes = List<Parish>()
  for _ in 0..pond_count { survey.dig_pond() }
  for index in 0..steeple_count {
    steeple = survey.choose_site()
    survey.add_pair(steeple, :steeple)
    parishes.push(Parish { name: names[2 * index], steeple })
    parishes.push(Parish { name: names[2 * index + 1], steeple: twin(steeple) })
  }

  for (dx, dy, shade) in first_blanket {
    square = Square { x: home.x + dx, y: home.y + dy }
    survey.features[square] = :cloth(:you, shade)
    survey.features[twin(square)] = :cloth(:rival, shade)
  }

  County { number, board: Board.new(square => survey.features.get(square) else :meadow), parishes }
}

pub fn County.parish_at(self, square: Square) -> Text {
  nearest = @parishes.min_by(parish => {
    (dx, dy) = (parish.steeple.x - square.x, parish.steeple.y - square.y)
    dx * dx + dy * dy
  })

  nearest?.name else panic("a county has parishes")
}
