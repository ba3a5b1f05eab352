// One query on one tree, and why choosing the right positions gives the right answer.

part of tree

spec data Scene { tree: Tree, names: List<u8>, query: Query }

spec fn Tree.scene(self, names: [u8], query: Query) -> Scene { Scene { tree: self, names, query } }

spec fn Scene.is_sound(self) -> Bool {
  @tree.is_finished(@names) and is_text(@names) and @tree.suits(@query)
}

// This keeps UTF-8's rules out of the proofs that don't need them.
spec fn is_text(names: [u8]) -> Bool {
  opaque

  is_utf8(names)
}

proof fn wanted_is_whole(scene: Scene, position: Int) {
  spec spot = scene.spot(position)

  require scene.is_sound(), scene.wants(position)

  claim scene.query.fits(spot.x, spot.y) and is_utf8(spot.name)

  spot_is_whole(scene.tree, scene.names, position)
}

spec fn Scene.spot(self, position: Int) -> Spot { @tree.spot_at(@names, position) }

spec fn Scene.squared_distance(self, position: Int) -> Int {
  @query.squared_distance(@spot(position).x, @spot(position).y)
}

spec fn Scene.end(self) -> Int { lane_count * @tree.leaf_total() }

// There's a place at the position, and it's important enough and near enough.
spec fn Scene.wants(self, position: Int) -> Bool {
  opaque

  claim if result { 0 <= position < @end() }

  @tree.has_position(position) and @query.wants(@spot(position))
}

// Which of a node's lanes leads to the position, or -1 if none does.
spec fn Scene.lane(self, node: Int, position: Int) -> Int {
  opaque

  claim -1 <= result < child_count_of(@tree.root_child_count, node)

  lane_toward(@tree.root_child_count, node, @tree.nodes.size + position / lane_count)
}

proof fn root_has_all(scene: Scene) {
  require scene.is_sound()
  claim every position in 0..scene.end() { scene.lane(0, position) >= 0 } by {
    root_is_above_all(scene.tree.root_child_count, scene.tree.nodes.size + position / lane_count)
  }
}

proof fn lane_has_node(scene: Scene, node: Int, lane: Int) {
  spec child = first_child_of(scene.tree.root_child_count, node) + lane

  require scene.is_sound(), 0 <= node < scene.tree.nodes.size - scene.tree.starts.size
  require 0 <= lane < child_count_of(scene.tree.root_child_count, node)

  claim node < child < scene.tree.nodes.size
  claim every position in 0..scene.end() {
    (scene.lane(node, position) == lane) == (scene.lane(child, position) >= 0)
  } by {
    lane_leads_down(
      scene.tree.root_child_count,
      node,
      lane,
      scene.tree.nodes.size + position / lane_count,
    )
  }
}

proof fn lane_has_leaf(scene: Scene, node: Int, lane: Int) {
  spec number = lane_count * (node - (scene.tree.nodes.size - scene.tree.starts.size)) + lane

  require scene.is_sound(),
    scene.tree.nodes.size - scene.tree.starts.size <= node < scene.tree.nodes.size
  require 0 <= lane < child_count_of(scene.tree.root_child_count, node)

  claim 0 <= number < scene.tree.leaf_total()
  claim every position in 0..scene.end() {
    (scene.lane(node, position) == lane) == (position / lane_count == number)
  }
}

proof fn lane_covers_spot(scene: Scene, node: Int, position: Int) {
  spec (lane, spot) = (scene.lane(node, position), scene.spot(position))

  require scene.is_sound(), scene.wants(position), lane >= 0, 0 <= node < scene.tree.nodes.size

  claim scene.tree.nodes[node].west[lane]
    <= spot.x
    <= scene.tree.nodes[node].east[lane]
    < scene.query.surface.size.width
  claim scene.tree.nodes[node].south[lane]
    <= spot.y
    <= scene.tree.nodes[node].north[lane]
    < geometry.max_height
  claim scene.query.least_importance <= spot.importance <= scene.tree.nodes[node].peak[lane]

  box_covers_place(scene.tree, scene.names.size, node, position / lane_count, position % lane_count)
}

spec data Positions { items: List<Int> }

pub spec fn are_distinct(positions: [Int]) -> Bool {
  every later in 0..positions.size {
    every earlier in 0..later { positions[earlier] != positions[later] }
  }
}

// These are the positions of the best places, in order.
spec fn Scene.is_choice(self, chosen: [Int]) -> Bool {
  chosen.size <= @query.count
    and are_distinct(chosen)
    and (every position in chosen { @wants(position) })
    and (every later in 0..chosen.size {
      every earlier in 0..later {
        not @query.outranks(@spot(chosen[later]), @spot(chosen[earlier]))
      }
    })
    and every position in 0..@end() {
      if @wants(position) and not chosen.has(position) {
        chosen.size == @query.count
          and every kept in chosen { not @query.outranks(@spot(position), @spot(kept)) }
      }
    }
}

// Some of the positions have a place as often as all of them do, unless one that has it is left
// out.
proof fn counts_of_subset(tree: Tree, names: [u8], all: [Int], chosen: [Int], spot: Spot) {
  require are_distinct(all), are_distinct(chosen), every position in chosen { all.has(position) }
  decreases chosen.size
  claim tree.spots_at(names, chosen).count_of(spot)
      + all.count(position => tree.spot_at(names, position) == spot and not chosen.has(position))
    == tree.spots_at(names, all).count_of(spot)

  if chosen.last() is some(last) {
    rest = chosen[..chosen.size - 1]
    counts_of_subset(tree, names, all, rest, spot)
    if all.find(last) is some(at) {
      count_differs_at(
        all,
        at,
        position => tree.spot_at(names, position) == spot and not chosen.has(position),
        position => tree.spot_at(names, position) == spot and not rest.has(position),
      )
    }
  }
}

pub proof fn counts_in_tree(tree: Tree, names: [u8], chosen: [Int], spot: Spot) {
  spec (found_count, full_count) =
    (tree.spots_at(names, chosen).count_of(spot), tree.spots(names).count_of(spot))

  require tree.is_sound(names.size), are_distinct(chosen)
  require every position in chosen { tree.has_position(position) }

  claim found_count <= full_count
  claim found_count == full_count or any position in 0..lane_count * tree.leaf_total() {
    tree.has_position(position)
      and tree.spot_at(names, position) == spot
      and not chosen.has(position)
  }

  all = tree.positions_from(0)
  positions_are_listed(tree, names.size, 0)
  positions_give_spots(tree, names, 0)
  unfold leaf_bytes(tree.leaves, 0)
  prove tree.spots_at(names, all) == tree.spots(names)
  counts_of_subset(tree, names, all, chosen, spot)
}

proof fn choice_is_answer(scene: Scene, chosen: [Int], neighbors: [Neighbor]) {
  require scene.is_sound(), scene.is_choice(chosen), neighbors.size == chosen.size
  require every at, neighbor in neighbors {
    scene.query.is_neighbor(neighbor, scene.spot(chosen[at]))
  }

  claim scene.query.is_answer(scene.tree.spots(scene.names), neighbors)

  (all, found) = (scene.tree.spots(scene.names), scene.tree.spots_at(scene.names, chosen))
  prove neighbors.map(
    neighbor => answers.spot_of(neighbor.place, scene.query.west, scene.query.south)
  ) == found
  prove every position in chosen {
    scene.tree.has_position(position) and scene.query.wants(scene.spot(position))
  }

  prove every spot: Spot {
    if scene.query.wants(spot) {
      found.count_of(spot) == all.count_of(spot)
        or (found.count_of(spot) < all.count_of(spot)
          and found.size == scene.query.count
          and every kept in found { not scene.query.outranks(spot, kept) })
    }
  } by {
    counts_in_tree(scene.tree, scene.names, chosen, spot)
  }
}
