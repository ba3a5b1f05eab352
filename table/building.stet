// Checks a caller's places, and hands them to the tree's builder.

part of placetable

internal fn PlaceTable.flat(extent: Extent, take tiers: Tiers) -> PlaceTable {
  proved require tiers.whole.tree.map_size == extent.surface().size

  PlaceTable { extent, tiers }
}

internal fn PlaceTable.round(globe: Globe, take tiers: Tiers) -> PlaceTable {
  proved require tiers.whole.tree.map_size == globe.surface().size

  PlaceTable { extent: globe.extent(), globe, tiers }
}

// Fails with the first place that's off the surface, whose corner is at (`west`, `south`).
fn pack_places(places: [Place], surface: Surface, west: Int, south: Int) -> Tiers fails OffMap {
  proved require west + surface.size.width <= Int.max_value()
  proved require south + surface.size.height <= Int.max_value()
  claim succeeds == places.all(place => surface.has(place.x - west, place.y - south))
  claim if succeeds {
    result.whole.tree.map_size == surface.size
      and result.whole.tree.size == places.size
      and is_permutation(result.whole.spots(), places.map(place => spot_of(place, west, south)))
  }

  size = surface.size
  extent = Extent { west, south, width: size.width, height: size.height }
  if parallel.find_where(places, place => extent.point_at(place.x, place.y) is none)
      is some(index) {
    fail OffMap { x: places[index].x, y: places[index].y }
  }

  Tiers(size, PlacesOnMap { extent, places })
}

type PlacesOnMap { extent: Extent, places: [Place] }
  claim every place in @places {
    0 <= place.x - @extent.west < @extent.width and 0 <= place.y - @extent.south < @extent.height
  }

PlacesOnMap is Source {
  spec fn spots(self) -> [Spot] { @extent.spots_of(@places) }

  inline fn size(self) -> Size { @places.size }

  inline fn record(self, index: Size) -> Record {
    place = @places[index]
    point = Point { x: place.x - @extent.west, y: place.y - @extent.south }
    Record { point, importance: place.importance, name: place.name }
  }
}
