import placetable { Globe }
import random
import system { FakeLog, FakeStdout }
import ../tests/model { measure_all }
import ../tests/samples { Region }

test "the captions name places across the 180th meridian" {
  var stdout = FakeStdout.new()
  with Console = edit stdout, Log = FakeLog.new() { _ = main() }
  expect stdout.out.utf8_lossy().lines() == [
    "6 places in 164 bytes",
    "reef.jpg: near Waiyevo and Savusavu. The nearest town is Savusavu.",
    "lagoon.jpg: near Lomaloma and Waiyevo. The nearest town is Savusavu.",
    "whale.jpg: near Nuku'alofa and Lomaloma. The nearest town is Nuku'alofa.",
  ]
}

fn caption(all_places: [Place], photo: Str, x: Int, y: Int) -> Text {
  var stdout = FakeStdout.new()
  with Console = edit stdout, Log = FakeLog.new() {
    print_caption(placetable.load(saved_table(all_places)), photo, x, y)
  }

  stdout.out.utf8_lossy().trim_suffix("\n")
}

test "a photo between two places names the nearer on the ground first" {
  // Suva is 125,369 m away, and Savusavu is 127,830 m.
  expect caption(places, "ferry.jpg", 179_600, -17_900)
    == "ferry.jpg: near Suva and Savusavu. The nearest town is Suva."

  // Waiyevo is 108,660 m away, and Lomaloma is 110,564 m.
  expect caption(places, "boat.jpg", -179_100, -16_300)
    == "boat.jpg: near Waiyevo and Lomaloma. The nearest town is Savusavu."
}

test "far from the equator, a degree east is nearer than a degree north" {
  north = Place { name: "North", x: 0, y: 60_600, importance: town }
  east = Place { name: "East", x: 700, y: 60_000, importance: town }
  expect caption(places + [north, east], "fjord.jpg", 0, 60_000)
    == "fjord.jpg: near East and North. The nearest town is East."
}

fn reef_caption(names: [Text]) -> Text {
  caption(places.filter(place => names.has(place.name)), "reef.jpg", 179_930, -16_770)
}

test "a caption leaves out what a short list doesn't have" {
  expect reef_caption(["Waiyevo", "Lomaloma"]) == "reef.jpg: near Waiyevo and Lomaloma."
  expect reef_caption(["Suva"]) == "reef.jpg: near Suva. The nearest town is Suva."
  expect reef_caption([]) == "reef.jpg:"
}

test "any photo's caption names the places that are nearest on the ground" (
  region: Region,
  photo_region: Region,
  size: u8,
  seed: u16,
) {
  globe = Globe { steps_per_degree: 1000 }
  drawn = region.places(globe, size, seed).map(one => Place { ..one, name: "{one.x}/{one.y}" })
  var rng = random.stream(seed, 1)
  (x, y) = photo_region.point(globe, edit rng)

  near = match measure_all(globe, drawn, x, y, 2) {
    [] => ""
    [only] => " near {only.place.name}."
    [first, second, ..] => " near {first.place.name} and {second.place.name}."
  }

  larger = match measure_all(globe, drawn, x, y, 1, above: village) {
    [] => ""
    [first, ..] => " The nearest town is {first.place.name}."
  }

  expect caption(drawn, "any.jpg", x, y) == "any.jpg:{near}{larger}"
}
