// Checks and times queries beside piles, which are places that share a point. This is a test, but
// it needs the real clock and an optimized build, so test/piles.sh builds it and runs it.

import placetable { Extent, Globe, Neighbor, Place, PlaceTable }
import random
import ../tests/model { measure_all }
import ../tests/samples { earth, flat_earth, numbered }

data Question { x: Int, y: Int, count: Size, above: u32? = none, within: Int? = none }

fn Question.ask(self, table: PlaceTable) -> List<Neighbor> {
  table.nearest(@x, @y, @count, @above, @within)
}

fn Question.ask_model(self, globe: Globe?, places: [Place]) -> List<Neighbor> {
  match globe {
    some(round) => measure_all(round, places, @x, @y, @count, @above, @within)
    none => measure_all(flat_earth, places, @x, @y, @count, @above, @within)
  }
}

fn stop(problem: LogLine) {
  Log.line(problem)
  panic("a check failed")
}

// A query has to average under 0.1 ms. Other scripts are running too, so one fast round will do.
fn check_time(label: Str, table: PlaceTable, question: Question) {
  var fastest = 1h
  for _ in 0..50 {
    start = Clock.monotonic()
    answers = List.filled_by(10, _ => question.ask(table))
    fastest = min(fastest, (Clock.monotonic() - start) / 10)
    if answers[0] != answers[9] { stop("{label}: the answer changed") }
    if fastest < 100us { return }
  }

  stop("{label}: the nearest {question.count} to ({question.x}, {question.y}) took {fastest}")
}

// Each case has its answer's names, with their distances on a globe and squares on a flat map.
fn check_cases(
  label: Str,
  places: [Place],
  build: fn([Place]) -> PlaceTable fails placetable.OffMap,
  cases: [(Question, Text)],
) {
  built = build(places)
  for table in [placetable.load(built.to_bytes()), build(places.reversed()), built] {
    for (question, expected) in cases {
      found = question.ask(table).map(neighbor => {
        away = if table.globe is none { neighbor.squared_distance } else { neighbor.distance() }
        "{neighbor.place.name} at {away}"
      })

      if found.join(", ") != expected { stop("{label}: found {found}, and not {expected}") }
      check_time(label, table, question)
    }
  }

  Console.print("{label}: ok")
}

fn globe_of(places: [Place]) -> PlaceTable { placetable.build_globe(earth, places) }

fn check_examples() {
  paris = numbered("shop ", 10_000, 2352, 48_857) + [Place { name: "Louvre", x: 2338, y: 48_861 }]
  beside = Question { x: 2353, y: 48_857, count: 3 }
  shops = "shop 0 at 73, shop 1 at 73, shop 10 at 73"
  check_cases("shops", paris, globe_of, [
    (beside, shops),
    (Question { ..beside, within: 73 }, shops),
    (Question { ..beside, within: 72 }, ""),
    (Question { x: 2338, y: 48_861, count: 3 }, "Louvre at 0, shop 0 at 1117, shop 1 at 1117"),
  ])

  zoo = Place { name: "zoo", x: 2352, y: 48_857, importance: 1 }
  check_cases("shops and a zoo", paris + [zoo], globe_of, [
    (Question { ..beside, count: 2 }, "zoo at 73, shop 0 at 73"),
    (Question { ..beside, count: 2, above: 0 }, "zoo at 73"),
  ])

  both_sides = numbered("b", 500_000, 2, 50) + numbered("a", 500_000, 998, 50)
  map = Extent { width: 1000, height: 100 }
  check_cases("both sides of the seam", both_sides, places => placetable.build(map, places), [
    (Question { x: 0, y: 50, count: 3 }, "a0 at 4, a1 at 4, a10 at 4"),
    (Question { x: 1, y: 50, count: 3 }, "b0 at 1, b1 at 1, b10 at 1"),
  ])

  copies = List.filled(1_000_000, Place { name: "Unknown", x: 0, y: 0 })
  five = List.filled(5, "Unknown at 786").join(", ")
  check_cases("a million copies", copies, globe_of, [(Question { x: 5, y: 5, count: 5 }, five)])
}

// With `long`, they only differ after 60 bytes.
type Naming = numbered | long | few | repeated

fn Naming.pick(self, edit rng: random.Rng) -> Text {
  match self {
    :numbered => "shop {rng.below(1 << 30)}"
    :long => "{"shop ".repeat(12)}{rng.below(1 << 30)}"
    :few => "é".repeat(rng.below(3))
    :repeated => "Unknown"
  }
}

// There's a pile two steps to each side of (x, y), or just to the east. Towns lie all around them,
// and due north, south, east and west, so that the tree cuts a pile in every way that it can.
fn drawn_places(size: Size, x: Int, y: Int, edit rng: random.Rng) -> List<Place> {
  naming = Naming.all[rng.below(Naming.all.size)]
  levels = [1, 1, 3, 1000][rng.below(4)]
  has_two_piles = rng.chance(0.5)
  town_count = [0, 100, size / 4, size][rng.below(4)]
  List.filled_by(size + town_count, i => {
    var east = if has_two_piles and rng.chance(0.5) { -2 } else { 2 }, north = 0
    if i < town_count and rng.chance(0.9) { east += rng.between(-9000, 9000) }
    if i < town_count and rng.chance(0.9) { north += rng.between(-9000, 9000) }
    Place {
      name: naming.pick(edit rng),
      x: (x + east + 180_000).floor_mod(360_000) - 180_000,
      y: y + north,
      importance: u32(rng.below(levels)),
    }
  })
}

fn check_drawn_piles(size: Size, seed: u16) {
  var rng = random.new(seed)
  (x, y) = [(2352, 48_857), (0, 0), (180_000, -16_800), (-70_000, 80_000)][rng.below(4)]
  places = drawn_places(size, x, y, edit rng)
  built = if seed % 2 == 0 { globe_of(places) } else { placetable.build(flat_earth, places) }
  table = if rng.chance(0.5) { placetable.load(built.to_bytes()) } else { built }

  label = "{size} places in piles, with seed {seed}"
  for (east, north) in [(0, 0), (2, 0), (0, 7), (rng.between(-50, 50), rng.between(-50, 50))] {
    level = places[rng.below(places.size)].importance
    above = if rng.chance(0.3) { some(level.saturating_sub(1)) } else { none }
    unlimited = Question { x: x + east, y: y + north, count: rng.between(1, 10), above }

    // The limit is just at the answer's last place, or just short of it.
    edge = unlimited.ask(table).last().map(neighbor => neighbor.distance()) else 0
    for question in [unlimited, Question { ..unlimited, within: (edge - rng.below(2)).abs() }] {
      if question.ask(table) != question.ask_model(table.globe, places) {
        stop("{label}: wrong answer for ({question.x}, {question.y})")
      }

      check_time(label, table, question)
    }
  }
}

// From about one point in a thousand, a box on a globe seems a metre nearer than the pile in it.
fn check_every_side() {
  table = globe_of(numbered("shop ", 100_000, 2352, 48_857))
  for x in 2300..2400 {
    for y in 48_800..48_900 {
      question = Question { x, y, count: 10 }
      check_time("every side", table, question)

      within = (earth.distance(x, y, 2352, 48_857) - 1).abs()
      check_time("every side, out of reach", table, Question { ..question, within })
    }
  }

  Console.print("every side: ok")
}

fn main() {
  for seed in 0..100 { check_drawn_piles(10_000 + 500 * seed, u16(seed)) }
  for seed in 100..106 { check_drawn_piles(1_000_000, u16(seed)) }
  Console.print("drawn piles: ok")

  check_every_side()
  check_examples()
}
