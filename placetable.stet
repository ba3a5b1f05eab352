// Finds the places that are nearest to a point, from a compact table and without a server.

pub module

import ./core/geometry { Point }
import ./core/tree { Entry, Record, Tree }

pub type Height = geometry.Height

pub type Width = geometry.Width

// A larger number is more important. It can be a rank from 0 to 5, or a population.
pub type Importance = tree.Importance

pub data Place { name: Text, x: Int, y: Int, importance: Importance = 0 }

// The map. It has the x in `west..west + width`, and the y in `south..south + height`. One step
// east from its last column is its first.
pub data Extent { west: Int = 0, south: Int = 0, width: Width, height: Height }
  where west <= Int.max_value() - width and south <= Int.max_value() - height

pub data OffMap { x: Int, y: Int }

pub OffMap is Shown {
  fn text(self) -> Text { "({@x}, {@y}) is off the map" }
}

pub type PlaceTable { pub readonly extent: Extent, tree: Tree }

// Fails if a place is off the map. Wrapping it would change the x that comes back.
pub fn build(extent: Extent, places: [Place]) -> PlaceTable fails OffMap {
  var entries = List<Entry>()
  entries.reserve(places.size)
  for place in places {
    point = extent.point_at(place.x, place.y) else fail OffMap { x: place.x, y: place.y }
    entries.push(Entry(point, place.importance, place.name))
  }

  PlaceTable { extent, tree: Tree(entries) }
}

pub fn PlaceTable.size(self) -> Size { @tree.size() }

// Returns every place, in the table's own order.
pub fn PlaceTable.places(self) -> List<Place> { @tree.records().map(record => @place(record)) }

fn PlaceTable.place(self, record: Record) -> Place {
  Place {
    name: @tree.name_of(record),
    x: @extent.west + record.point.x,
    y: @extent.south + record.point.y,
    importance: record.importance,
  }
}

// Counts from the map's southwest corner, or returns none if the point is off the map.
fn Extent.point_at(self, x: Int, y: Int) -> Point? {
  claim never panics
  claim (result is not none) == (0 <= x - @west < @width and 0 <= y - @south < @height)
  claim if result is some(point) { @west + point.x == x and @south + point.y == y }

  if not (@west <= x < @west + @width and @south <= y < @south + @height) { return none }
  Point { x: x - @west, y: y - @south }
}
