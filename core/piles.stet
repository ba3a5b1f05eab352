// Lets a search pass over a pile, which is a box whose places are all at one point.
//
// Those places are equally far from any query, so a box's gap and peak can't tell one part of a
// large pile from another. But the same one of them is the best from anywhere. That's the pile's
// leader, and a search that wouldn't keep it has no use for the rest.
//
// The builder leaves the places at a point in order, the best first, and a search takes boxes that
// tie in order too. So it meets the best early, and passes over most of the others. Leaders are
// found by comparing the places, so as with the boxes, a bad order only makes a search slow.

part of tree

// Only speed depends on this.
simd fn Tree.has_pile(self) -> Bool {
  proved require @has_shape()
  claim never panics

  for number in @first_lowest()..@nodes.size {
    node = @nodes[number]
    points = masks.bitmask_x16(lane => {
      (node.west[lane] == node.east[lane]) & (node.south[lane] == node.north[lane])
    })

    if points.trailing_zeros() < @child_count(number) { return true }
  }

  false
}

fn Tree.find_leaders(self, names: [u8]) -> List<Size?> {
  proved require @is_sound(names.size)
  claim never panics
  claim @are_leaders(names, 0, result)

  var leaders = List<Size?>.filled(@nodes.size + @leaf_count(), none)
  leaders[@nodes.size..].parallel_chunks(lane_count * nodes_per_job, (first, edit chunk) => {
    for at, edit leader in chunk { leader = @leaf_leader(names, first + at) }
  })

  for number in reverse 0..@nodes.size {
    invariant leaders.size == @nodes.size + @leaf_total() and @are_leaders(names, 0, leaders)

    first = @first_child(number)
    leaders[number] = @node_leader(names, number, leaders[first..first + @child_count(number)])
  }

  leaders
}

// Returns none unless the leaf is a pile.
fn Tree.leaf_leader(self, names: [u8], number: Size) -> Size? {
  proved require @is_sound(names.size), number < @leaf_total()
  claim never panics
  claim if result is some(leader) { @is_leader(names, @nodes.size + number, leader) }

  proof leaf_is_sound(self, names.size, number)

  leaf = @numbered_leaf(number, proof_only(names))
  rect = @nodes[@first_lowest() + number / lane_count].rect(number % lane_count)
  if leaf.count == 0 or rect.west != rect.east or rect.south != rect.north { return none }

  own_names = names[@starts[number / lane_count].names[number % lane_count]..]
  var leader = 0, best = leaf.record(0, own_names)
  for slot in 1..leaf.count {
    invariant 0 <= leader < slot and best.spot() == @spot_at(names, lane_count * number + leader)
    invariant every done in 0..slot {
      leads(best.spot(), @spot_at(names, lane_count * number + done))
    }

    record = leaf.record(slot, own_names)
    if wins_tie(record, best) { (leader, best) = (slot, record) }
  }

  lane_count * number + leader
}

// Takes its children's leaders, and returns none unless they're all piles at one point.
fn Tree.node_leader(self, names: [u8], number: Size, leaders: [Size?]) -> Size? {
  spec first = first_child_of(@root_child_count, number)

  proved require @is_sound(names.size), number < @nodes.size
  proved require leaders.size == @child_count(number), @are_leaders(names, first, leaders)
  claim never panics
  claim if result is some(leader) { @is_leader(names, number, leader) }

  var leader = try leaders[0]
  var best = @record(names, leader)
  for lane in 1..leaders.size {
    invariant @has_position(leader) and best.spot() == @spot_at(names, leader)
    invariant every done in 0..lane {
      leaders[done] is some(other) and leads(best.spot(), @spot_at(names, other))
    }

    position = try leaders[lane]
    record = @record(names, position)
    if record.point != best.point { return none }
    if wins_tie(record, best) { (leader, best) = (position, record) }
  }

  proof leader_leads_node(self, names, number, leaders, leader)
  leader
}
