import crc
import leb128
import placetable { Extent, Globe, Place }
import random
import ./model { measure_all }
import ./samples {
  Chart, Region, Sample, earth, far_extent, far_places, flat_earth, in_order, ranked_extent,
  ranked_places,
}

fn with_checksum(bytes: [u8]) -> List<u8> { concat([bytes, crc.crc32(0, bytes).le_bytes()]) }

// These stand for tables that users have saved, and are never to be written again. A new format
// gets a new folder.
const first_format_files = embed "first_format/"
const second_format_files = embed "second_format/"
const globe_file: [u8] = embed "globe_format/ranked.npt"

type Format = first | second

fn saved_file(format: Format, name: Str) -> List<u8> {
  found = match format {
    :first => first_format_files.first_where(file => file.0 == "{name}.npt")
    :second => second_format_files.first_where(file => file.0 == "{name}.npt")
  }

  (_, bytes) = found else panic("no file")
  copy bytes
}

fn sample_places(chart: Chart) -> List<Place> {
  Sample { chart, spread: :even, ranks: :few, seed: 3 }.places(33)
}

// Nothing writes the first format now, so those bytes come from a file.
fn sample_bytes(chart: Chart, format: Format) -> List<u8> {
  match format {
    :first => saved_file(:first, chart.name)
    :second => placetable.build(chart.extent, sample_places(chart)).to_bytes()
  }
}

fn expect_table_of(bytes: [u8], map: Extent, places: [Place]) {
  table = placetable.load(bytes)
  expect table.extent == map and table.globe is none
  expect in_order(table.places()) == in_order(places)
  expect table.nearest(0, map.south, 5, above: 0) == measure_all(map, places, 0, map.south, 5, 0)
}

test "a table that was saved in either format still opens" {
  format = each(Format.all)
  for chart in Chart.all {
    expect_table_of(saved_file(format, chart.name), chart.extent, sample_places(chart))
  }

  deep = Sample { chart: :largest, spread: :even, ranks: :huge, seed: 3 }
  expect_table_of(saved_file(format, "deep"), deep.chart.extent, deep.places(300))
  expect_table_of(saved_file(format, "empty"), Chart.earth.extent, [])
}

test "a table in the first format opens at the sizes where its tree gained a level" {
  size = each(15, 16, 31, 32)
  expect_table_of(saved_file(:first, "far_{size}"), far_extent, far_places(size))
}

test "a table that was saved with two tiers still opens, and answers above each importance" {
  (bytes, places) = (saved_file(:second, "ranked"), ranked_places())
  expect_table_of(bytes, ranked_extent, places)

  // The tiers start at 2,984 and 3,032.
  table = placetable.load(bytes)
  for above in [u32(999), 2982, 2983, 2984, 3030, 3031, 3032, 3047] {
    expect table.nearest(7, 50, 70, above) == measure_all(ranked_extent, places, 7, 50, 70, above)
  }
}

// If this fails, the format has changed, and needs a new signature.
test "a table in today's format is saved again as the same bytes" {
  for (_, bytes) in second_format_files { expect placetable.load(bytes).to_bytes() == bytes }
}

test "a flat table is built and saved as the bytes that it was before there were globes" {
  for chart in Chart.all {
    expect sample_bytes(chart, :second) == saved_file(:second, chart.name)
  }

  expect placetable.build(ranked_extent, ranked_places()).to_bytes()
    == saved_file(:second, "ranked")
}

test "both formats, worked by hand" {
  places = [Place { name: "Ås", x: 2, y: 6 }, Place { name: "Ry", x: -1, y: 5, importance: 1 }]
  table = placetable.build(Extent { west: -4, width: 8, height: 9 }, places)

  map: List<u8> = [7, 0, 8, 9]
  header: List<u8> = [3, 0, 0, 0, 5, 0, 0, 0, 2, 1, 1, 3, 2]
  rows: List<u8> = [0b11_00, 0b1_0, 0b0_1, 0b101_010]
  names: List<u8> = [5, 'R', 'y', 0xc3, 0x85, 's']

  // There are 2 places in 17 bytes and 64 of padding, and no smaller tiers.
  bytes =
    with_checksum(concat(["NPT2", map, names, [u8(2), 81], header, rows, [u8(0); 64], [u8(0)]]))
  expect table.to_bytes() == bytes
  expect in_order(placetable.load(bytes).places()) == in_order(places)

  box: List<u8> = [3, 6, 5, 6, 1]
  sized_names: List<u8> = [7, 2, 'R', 'y', 3, 0xc3, 0x85, 's']
  medians_and_leaves: List<u8> = [0, 1, 0b0_1_11_1_0_00]
  first_bytes = with_checksum(concat(["NPT1", map, box, sized_names, medians_and_leaves]))
  expect placetable.load(first_bytes).to_bytes() == bytes
}

test "a loaded table has the same places and answers" (sample: Sample, size: u8) {
  map = sample.chart.extent
  places = sample.places(size)
  expect_table_of(placetable.build(map, places).to_bytes(), map, places)
}

test "the order of the places doesn't change the bytes" (sample: Sample, size: u8) {
  var places = sample.places(size), rng = random.new(1)
  bytes = placetable.build(sample.chart.extent, places).to_bytes()
  rng.shuffle(edit places)
  expect placetable.build(sample.chart.extent, places).to_bytes() == bytes
}

// A table needs 512 places to have a tier, and 2,048 to have two.
test "a table with tiers loads with the same places, and their order doesn't change its bytes" (
  sample: Sample,
  extra: u8,
) {
  set_time_limit(120s)
  map = sample.chart.extent
  places = sample.places(512 + 9 * Int(extra))
  bytes = placetable.build(map, places).to_bytes()
  expect_table_of(bytes, map, places)
  expect placetable.build(map, places.reversed()).to_bytes() == bytes
}

test "a table loads however few of its places are important" {
  important_count = each(0..=17)
  places = List.filled_by(512, x => {
    Place { name: "Ås", x, y: 0, importance: u32(x < important_count) }
  })

  map = Extent { width: 512, height: 1 }
  expect_table_of(placetable.build(map, places).to_bytes(), map, places)
}

test "a table with a flipped bit is refused" {
  var bytes = sample_bytes(:earth, each(Format.all))
  for at in 0..bytes.size {
    bytes[at] ^= u8(1) << (at % 8)
    if at < 4 {
      expect placetable.load(bytes) fails :not_a_table
    } else {
      expect placetable.load(bytes) fails :wrong_checksum
    }

    bytes[at] ^= u8(1) << (at % 8)
  }
}

test "a table that's too short or too long is refused, even with a new checksum" {
  bytes = sample_bytes(:earth, each(Format.all))
  for size in 0..4 { expect placetable.load(bytes[..size]) fails :not_a_table }
  for size in 4..bytes.size { expect placetable.load(bytes[..size]) fails :wrong_checksum }
  for size in 4..bytes.size - 4 {
    expect placetable.load(with_checksum(bytes[..size])) fails :malformed
  }

  expect placetable.load(with_checksum(bytes)) fails :malformed
}

fn load_error(bytes: [u8]) -> Text {
  _ = placetable.load(bytes) catch error { return "{error}" }
  panic("it loaded")
}

test "a signature alone is refused, with the reason" {
  expect load_error("NPG3") == "this isn't a place table, or it's in a later format"
  for signature in ["NPG2", "NPT1", "NPT2"] {
    expect load_error(signature) == "the place table is damaged or incomplete"
    expect load_error(with_checksum(signature))
      == "the place table's contents don't follow its format"
  }
}

// A forger can always write different places, but mustn't be able to make a query panic or miss
// one.
fn expect_refused_or_sound(bytes: [u8]) {
  table = placetable.load(with_checksum(bytes)) catch _ { return }
  map = table.extent
  places = table.places()
  expect placetable.build(map, places).size() == table.size()
  for place in places {
    above = if place.importance == 0 { none } else { some(place.importance - 1) }
    found = table.nearest(place.x, place.y, places.size, above)
    expect found.size == places.count(other => other.importance >= place.importance)
    expect table.nearest(place.x, place.y, 1, above)[0].squared_distance == 0
  }

  expect table.nearest(0, map.south, 4) == measure_all(map, places, 0, map.south, 4)
}

test "a table with any one bit forged is refused, or still answers exactly" {
  set_time_limit(120s)
  bytes = sample_bytes(each(:small, :largest), each(Format.all))
  var forged = copy bytes[..bytes.size - 4]
  for bit in 0..8 * forged.size {
    forged[bit / 8] ^= u8(1) << (bit % 8)
    expect_refused_or_sound(forged)
    forged[bit / 8] = bytes[bit / 8]
  }
}

test "a table with several bytes forged is refused, or still answers exactly" (
  chart: Chart,
  format: Format,
  edits: List<(u16, u8)>,
) {
  bytes = sample_bytes(chart, format)
  var forged = copy bytes[..bytes.size - 4]
  for (at, value) in edits {
    forged[at % forged.size] = value
    expect_refused_or_sound(forged)
  }
}

expect "{placetable.LoadError.wrong_checksum}" == "the place table is damaged or incomplete"

test "a loaded table gives exact answers above every importance" {
  set_time_limit(120s)
  sample = Sample {
    chart: :earth,
    spread: each(:even, :lattice),
    ranks: each(:rare, :huge),
    seed: 5,
  }

  map = sample.chart.extent
  places = sample.places(2200)
  table = placetable.load(placetable.build(map, places).to_bytes())
  var rng = random.new(1)
  for importance in Set.of(places.map(place => place.importance)) {
    (x, y) = sample.point(edit rng)
    for above in [importance, importance.saturating_sub(1)] {
      expect table.nearest(x, y, 3, above) == measure_all(map, places, x, y, 3, above)
    }
  }
}

test "a forged table with several levels and a tier is refused, or still answers exactly" (
  edits: List<(u16, u8)>,
) {
  set_time_limit(120s)
  sample = Sample { chart: :small, spread: :even, ranks: :huge, seed: 3 }
  bytes = placetable.build(sample.chart.extent, sample.places(600)).to_bytes()
  var forged = copy bytes[..bytes.size - 4]

  // Small numbers are the commonest, and the tier is at the end.
  for (at, value) in edits.first_items(3) { forged[forged.size - 1 - at % forged.size] = value }

  table = placetable.load(with_checksum(forged)) catch _ { return }
  (map, places) = (table.extent, table.places())
  for above in [0, 1 << 31] {
    expect table.nearest(0, map.south, 4, u32(above))
      == measure_all(map, places, 0, map.south, 4, u32(above))
  }
}

test "a table that claims more places than it could hold is refused" {
  var bytes = concat(["NPT2", [u8(0), 0, 1, 1, 0]])
  leb128.put(edit bytes, each(1, 1 << 32, 1 << 56, u64.max_value()))
  bytes.extend(concat([[u8(77)], [u8(0); 77], [u8(0)]]))
  expect placetable.load(with_checksum(bytes)) fails :malformed
}

test "a table that says it has more or fewer places than it does is refused" {
  places = List.filled_by(20, x => Place { name: "", x, y: 0 })
  var bytes = placetable.build(Extent { width: 20, height: 1 }, places).to_bytes()
  bytes.truncate(bytes.size - 4)

  // The number of places follows the signature, the map and the length of the names.
  size_at = 9
  expect bytes[size_at] == 20
  for size in 0..128 {
    bytes[size_at] = u8(size)
    if size == 20 {
      expect placetable.load(with_checksum(bytes)).size() == 20
    } else {
      expect placetable.load(with_checksum(bytes)) fails :malformed
    }
  }
}

// The tiers are packed again from the names while those are still being checked for UTF-8.
test "a table whose first name starts in the middle of a character is refused" {
  // The place at the corner is the tree's first. It's in the tier too, but isn't first there.
  places = List.filled_by(512, i => Place {
    name: if i == 0 { "?" } else { "a" },
    x: i % 32 * 2 + Int(i == 0),
    y: i / 32 * 100,
    importance: u32(i == 0 or i == 32),
  })

  var bytes = placetable.build(Extent { width: 64, height: 1600 }, places).to_bytes()
  bytes[bytes.find('?') else panic("no name")] = 0x80
  expect placetable.load(bytes) fails :wrong_checksum
  expect placetable.load(with_checksum(bytes[..bytes.size - 4])) fails :malformed
}

test "a globe that was saved with two tiers still opens, and is saved again as the same bytes" {
  (globe, places) = (Globe { steps_per_degree: 2 }, ranked_places())
  table = placetable.load(globe_file)
  expect table.globe == globe and in_order(table.places()) == in_order(places)
  expect table.to_bytes() == globe_file
  for above in [u32(999), 2983, 3031] {
    expect table.nearest(7, 150, 70, above) == measure_all(globe, places, 7, 150, 70, above)
  }
}

test "a globe is built and saved as the bytes that it was before it took longitude 180" {
  table = placetable.build_globe(Globe { steps_per_degree: 2 }, ranked_places())
  expect table.to_bytes() == globe_file
}

fn globe_bytes() -> List<u8> {
  placetable.build_globe(earth, Region.anywhere.places(earth, 33, 3)).to_bytes()
}

// The versions before globes refuse whatever doesn't start with NPT1 or NPT2.
test "a saved globe has its own signature and its steps, and then a flat table's trees" {
  bytes = globe_bytes()
  table = placetable.load(bytes)
  flat = placetable.build(table.extent, table.places()).to_bytes()

  // The flat map's four varints take three bytes each.
  expect bytes == with_checksum(concat(["NPG2", [u8(0xe8), 0x07], flat[16..flat.size - 4]]))
}

test "a globe that's damaged, cut short or given a flat table's signature is refused" {
  bytes = globe_bytes()
  for bit in 0..8 * bytes.size {
    var damaged = copy bytes
    damaged[bit / 8] ^= u8(1) << (bit % 8)
    if bit < 32 {
      expect placetable.load(damaged) fails :not_a_table
    } else {
      expect placetable.load(damaged) fails :wrong_checksum
    }
  }

  for size in 4..bytes.size { expect placetable.load(bytes[..size]) fails :wrong_checksum }
  for size in 4..bytes.size - 4 {
    expect placetable.load(with_checksum(bytes[..size])) fails :malformed
  }

  expect placetable.load(concat([each("NPT1", "NPT2"), bytes[4..]])) fails :wrong_checksum
}

// With 500 steps in a degree, some of the places would be beyond a pole.
test "a globe whose steps are out of range, or too few for its places, is refused" {
  bytes = globe_bytes()
  var forged = concat(["NPG2"])
  leb128.put(edit forged, each(0, 500, 10_000_001, u64.max_value()))
  forged.extend(bytes[6..bytes.size - 4])
  expect placetable.load(with_checksum(forged)) fails :malformed
}

// Returns the trees of a flat table, whose map is the Earth and two more columns.
fn trees_with(place: Place) -> List<u8> {
  map = Extent { ..flat_earth, width: flat_earth.width + 2 }
  bytes = placetable.build(map, [place]).to_bytes()
  copy bytes[16..bytes.size - 4]
}

test "a saved place can be at longitude 180 only on a globe, and never past it" {
  (on, past) = (Place { name: "On", x: 180_000, y: 0 }, Place { name: "Past", x: 180_001, y: 0 })
  round = placetable.build_globe(earth, [on])
  bytes = round.to_bytes()
  expect bytes == with_checksum(concat([bytes[..6], trees_with(on)]))
  expect placetable.load(bytes).extent == round.extent
  expect placetable.load(with_checksum(concat([bytes[..6], trees_with(past)]))) fails :malformed

  flat = placetable.build(round.extent, []).to_bytes()
  expect placetable.load(with_checksum(concat([flat[..16], trees_with(on)]))) fails :malformed
}

test "a globe with any one bit forged is refused, or still answers exactly" {
  set_time_limit(120s)
  bytes = globe_bytes()
  for bit in 0..8 * (bytes.size - 4) {
    var forged = copy bytes[..bytes.size - 4]
    forged[bit / 8] ^= u8(1) << (bit % 8)
    table = placetable.load(with_checksum(forged)) catch _ { continue }
    globe = table.globe else panic("it was opened as flat")
    expect table.nearest(bit * 97, 0, 4) == measure_all(globe, table.places(), bit * 97, 0, 4)
  }
}
