import placetable { Extent, OffMap, Place }
import ./samples { Sample, in_order }

test "packing never moves a place" (sample: Sample, count: u8) {
  places = sample.places(count)
  table = placetable.build(sample.chart.extent, places)
  expect table.size() == count
  expect in_order(table.places()) == in_order(places)
}

test "no place is lost at the sizes where the tree gains a level" {
  sample = Sample { chart: :largest, spread: each(:even, :lattice), ranks: :huge, seed: 1 }
  places =
    sample.places(each(0, 1, 15, 16, 17, 31, 32, 33, 63, 64, 256, 257, 1023, 1024, 1025, 4097))
  expect in_order(placetable.build(sample.chart.extent, places).places()) == in_order(places)
}

test "a place that's off the map is refused, and one on its edge isn't" (x: Int, y: Int) {
  extent = Extent { west: -5, south: 2, width: 10, height: 3 }
  for (at_x, at_y) in [(x, y), (x, 3), (0, y), (-6, 2), (-5, 2), (4, 4), (5, 4), (4, 5), (4, 1)] {
    places = [Place { name: "Inn", x: 0, y: 3 }, Place { name: "Edge", x: at_x, y: at_y }]
    if -5 <= at_x <= 4 and 2 <= at_y <= 4 {
      expect placetable.build(extent, places).size() == 2
    } else {
      expect placetable.build(extent, places) fails OffMap { x: at_x, y: at_y }
    }
  }
}

expect "{OffMap { x: 3, y: -7 }}" == "(3, -7) is off the map"
