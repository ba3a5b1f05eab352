// Checks and times queries beside piles, which are places that share a point. It's a script because
// a test's clock is simulated.

import placetable { Extent, Globe, Neighbor, Place, PlaceTable }

const earth = Globe { steps_per_degree: 1000 }

data Question { x: Int, y: Int, count: Size, above: u32? = none, within: Int? = none }

fn Question.ask(self, table: PlaceTable) -> List<Neighbor> {
  table.nearest(@x, @y, @count, @above, @within)
}

fn stop(problem: LogLine) {
  Log.line(problem)
  panic("a check failed")
}

// A query has to average under 0.1 ms. Other scripts are running too, so one fast round will do.
fn check_time(label: Str, table: PlaceTable, question: Question) {
  var fastest = 1h
  for _ in 0..50 {
    start = Clock.monotonic()
    answers = List.filled_by(10, _ => question.ask(table))
    fastest = min(fastest, (Clock.monotonic() - start) / 10)
    if answers[0] != answers[9] { stop("{label}: the answer changed") }
    if fastest < 100us { return }
  }

  stop("{label}: the nearest {question.count} to ({question.x}, {question.y}) took {fastest}")
}

// Each case has its answer's names, with their distances on a globe and squares on a flat map.
fn check_cases(
  label: Str,
  places: [Place],
  build: fn([Place]) -> PlaceTable fails placetable.OffMap,
  cases: [(Question, Text)],
) {
  built = build(places)
  for table in [placetable.load(built.to_bytes()), build(places.reversed()), built] {
    for (question, expected) in cases {
      found = question.ask(table).map(neighbor => {
        away = if table.globe is none { neighbor.squared_distance } else { neighbor.distance() }
        "{neighbor.place.name} at {away}"
      })

      if found.join(", ") != expected { stop("{label}: found {found}, and not {expected}") }
      check_time(label, table, question)
    }
  }

  Console.print("{label}: ok")
}

fn globe_of(places: [Place]) -> PlaceTable { placetable.build_globe(earth, places) }

fn numbered(prefix: Str, count: Size, x: Int, y: Int) -> List<Place> {
  List.filled_by(count, i => Place { name: "{prefix}{i}", x, y })
}

fn check_examples() {
  paris = numbered("shop ", 10_000, 2352, 48_857) + [Place { name: "Louvre", x: 2338, y: 48_861 }]
  beside = Question { x: 2353, y: 48_857, count: 3 }
  shops = "shop 0 at 73, shop 1 at 73, shop 10 at 73"
  check_cases("shops", paris, globe_of, [
    (beside, shops),
    (Question { ..beside, within: 73 }, shops),
    (Question { ..beside, within: 72 }, ""),
    (Question { x: 2338, y: 48_861, count: 3 }, "Louvre at 0, shop 0 at 1117, shop 1 at 1117"),
  ])

  zoo = Place { name: "zoo", x: 2352, y: 48_857, importance: 1 }
  check_cases("shops and a zoo", paris + [zoo], globe_of, [
    (Question { ..beside, count: 2 }, "zoo at 73, shop 0 at 73"),
    (Question { ..beside, count: 2, above: 0 }, "zoo at 73"),
  ])

  both_sides = numbered("b", 500_000, 2, 50) + numbered("a", 500_000, 998, 50)
  map = Extent { width: 1000, height: 100 }
  check_cases("both sides of the seam", both_sides, places => placetable.build(map, places), [
    (Question { x: 0, y: 50, count: 3 }, "a0 at 4, a1 at 4, a10 at 4"),
    (Question { x: 1, y: 50, count: 3 }, "b0 at 1, b1 at 1, b10 at 1"),
  ])

  copies = List.filled(1_000_000, Place { name: "Unknown", x: 0, y: 0 })
  five = List.filled(5, "Unknown at 786").join(", ")
  check_cases("a million copies", copies, globe_of, [(Question { x: 5, y: 5, count: 5 }, five)])
}

fn main() { check_examples() }
