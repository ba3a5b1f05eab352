// Why a search loses nothing by passing over a pile whose leader it wouldn't keep.

part of tree

// They're at one point, and the second doesn't come before the first.
spec fn leads(first: Spot, second: Spot) -> Bool {
  first.x == second.x and first.y == second.y and not ranks_before(0, second, 0, first)
}

// There's a place at the position, and it's in this leaf or under this node.
spec fn Tree.is_under(self, id: Int, position: Int) -> Bool {
  leaf_id = @nodes.size + position / lane_count
  @has_position(position) and (id == leaf_id or lane_toward(@root_child_count, id, leaf_id) >= 0)
}

spec fn Tree.is_leader(self, names: [u8], id: Int, leader: Int) -> Bool {
  opaque

  claim if result { @has_position(leader) }

  @has_position(leader) and every position in 0..lane_count * @leaf_total() {
    if @is_under(id, position) { leads(@spot_at(names, leader), @spot_at(names, position)) }
  }
}

// These are for the nodes or leaves from id `first` on.
spec fn Tree.are_leaders(self, names: [u8], first: Int, leaders: [Size?]) -> Bool {
  every at, each in leaders {
    if each is some(leader) { @is_leader(names, first + at, leader) }
  }
}

spec fn Tree.has_right_leaders(self, names: [u8]) -> Bool {
  opaque

  @are_leaders(names, 0, @leaders)
}

// A place that leads the leaders of a node's children leads the node.
proof fn leader_leads_node(tree: Tree, names: [u8], node: Int, leaders: [Size?], best: Int) {
  spec first = first_child_of(tree.root_child_count, node)

  require tree.has_shape(), 0 <= node < tree.nodes.size, tree.has_position(best)
  require leaders.size == child_count_of(tree.root_child_count, node)
  require tree.are_leaders(names, first, leaders)
  require every each in leaders {
    each is some(leader) and leads(tree.spot_at(names, best), tree.spot_at(names, leader))
  }

  claim tree.is_leader(names, node, best)

  prove every position in 0..lane_count * tree.leaf_total() {
    if tree.is_under(node, position) {
      leads(tree.spot_at(names, best), tree.spot_at(names, position))
    }
  } by {
    leaf_id = tree.nodes.size + position / lane_count
    lane = lane_toward(tree.root_child_count, node, leaf_id)
    lane_leads_down(tree.root_child_count, node, lane, leaf_id)
    prove leaders[lane] is some(leader)
      and leads(tree.spot_at(names, leader), tree.spot_at(names, position))
  }
}

// The search has no use for this place.
spec fn Search.rejects(self, spot: Spot) -> Bool {
  (items, square) = (@best.items(), @query.squared_distance(spot.x, spot.y))
  not @query.wants(spot)
    or (items.size > 0
      and items.size == @query.count
      and not ranks_before(square, spot, items[0].squared_distance, items[0].record.spot()))
}

proof fn leader_is_on_map(scene: Scene, id: Int, leader: Size) {
  require scene.is_sound()
  require 0 <= id < scene.tree.leaders.size, scene.tree.leaders[id] == leader
  claim scene.tree.is_leader(scene.names, id, leader)
  claim scene.query.surface.has(scene.spot(leader).x, scene.spot(leader).y)

  spot_is_whole(scene.tree, scene.names, leader)
}

spec fn Search.has_settled_lane(self, scene: Scene, node: Int, lane: Int) -> Bool {
  every position in 0..scene.end() {
    if scene.wants(position) and scene.lane(node, position) == lane {
      @has_settled(scene, position)
    }
  }
}

proof fn passing_loses_nothing(search: Search, scene: Scene, node: Int, lane: Lane, leader: Int) {
  spec root_child_count = scene.tree.root_child_count

  require scene.is_sound(), search.is_right(scene), search.rejects(scene.spot(leader))
  require node >= 0, lane < child_count_of(root_child_count, node)
  require scene.tree.is_leader(scene.names, first_child_of(root_child_count, node) + lane, leader)

  claim search.has_settled_lane(scene, node, lane)

  prove every position in 0..scene.end() {
    if scene.wants(position) and scene.lane(node, position) == lane {
      search.has_settled(scene, position)
    }
  } by {
    lane_leads_down(root_child_count, node, lane, scene.tree.nodes.size + position / lane_count)
  }
}
