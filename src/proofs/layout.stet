// Shows that the passes over the places give each member a row of its own, in its parent's branch.
// `up` has each member's parent, by its position, and its own size for a root.
part of layout

spec fn parents_in(places: [Place]) -> List<Int> {
  places[..max(places.size - 1, 0)].map(place => Int(place.parent))
}

spec fn sizes_in(places: [Place]) -> List<Int> {
  places[..max(places.size - 1, 0)].map(place => place.below + 1)
}

spec fn ones(up: [Int]) -> List<Int> { up.map(_ => 1) }

spec fn is_parent(members: [Member], at: Int, parent: Int) -> Bool {
  0 <= at < members.size
    and 0 <= parent < members.size
    and (members[at].parent == no_node or members[parent].node == members[at].parent)
}

spec fn has_no_loops(up: [Int], levels: [Int]) -> Bool {
  levels.size == up.size and every at, parent in up {
    levels[at] >= 0
      and (parent == up.size or (0 <= parent < up.size and levels[parent] < levels[at]))
  }
}

// The total weight of the replies to `parent`, among the members before `end`.
spec fn share(up: [Int], weights: [Int], parent: Int, end: Int) -> Int {
  decreases end

  if end <= 0 { return 0 }
  share(up, weights, parent, end - 1)
    + if up.get(end - 1) == parent { weights.get(end - 1) else 0 } else { 0 }
}

proof fn share_has(up: [Int], weights: [Int], at: Int, start: Int, end: Int) {
  require 0 <= start <= at < end <= up.size,
    weights.size == up.size,
    every weight in weights { weight >= 0 }
  claim 0 <= share(up, weights, up[at], start)
    and share(up, weights, up[at], start) + weights[at] <= share(up, weights, up[at], end)
}

proof fn share_changes(up: [Int], weights: [Int], at: Int, weight: Int, end: Int) {
  require 0 <= at < up.size, weights.size == up.size
  claim every parent in 0..=up.size {
    share(up, weights.with_item_at(at, weight), parent, end)
      == share(up, weights, parent, end)
        + if up[at] == parent and at < end { weight - weights[at] } else { 0 }
  }

  decreases end

  if end > 0 { share_changes(up, weights, at, weight, end - 1) }
}

// Returns a reply that has some weight, if the replies have any.
spec fn heavy_reply(up: [Int], weights: [Int], parent: Int, end: Int) -> Int {
  claim share(up, weights, parent, end) == 0
    or (up.get(result) == parent and (weights.get(result) else 0) != 0)
  decreases end

  if end <= 0 { return 0 }
  if share(up, weights, parent, end - 1) != 0 {
    heavy_reply(up, weights, parent, end - 1)
  } else {
    end - 1
  }
}

spec fn is_linked(places: [Place]) -> Bool {
  up = parents_in(places)
  places.size > 0 and every at, place in places {
    place == Place { parent: place.parent, waiting: place.waiting }
      and place.waiting == share(up, ones(up), at, up.size)
  }
}

spec fn has_main_reply(place: Place, at: Int, up: [Int]) -> Bool {
  if place.below == 0 { place.largest == 0 } else { up.get(u32.wrap(place.largest)) == at }
}

spec fn is_counted(place: Place, at: Int, up: [Int], sizes: [Int], pending: [Int]) -> Bool {
  place.waiting == share(up, pending, at, up.size)
    and place.below == share(up, sizes, at, up.size)
    and has_main_reply(place, at, up)
    and place.side_rows == 0
    and place.row == 0
    and place.indent == 0
}

spec fn is_measured(places: [Place]) -> Bool {
  up = parents_in(places)
  places.size > 0 and (every parent in up { parent <= up.size }) and every at, place in places {
    place.below == share(up, sizes_in(places), at, up.size)
      and has_main_reply(place, at, up)
      and place.side_rows == 0
      and place.row == 0
      and place.indent == 0
  }
}

// Whether `turns` says where each place is in the first `ready` of `order`, or has -1.
spec fn is_queue(order: [u32], ready: Int, turns: [Int], count: Int) -> Bool {
  order.size == count + 1
    and turns.size == count + 1
    and 0 <= ready <= count + 1
    and (every turn in 0..ready { turns.get(order[turn]) == turn })
    and every at, turn in turns { turn == -1 or (0 <= turn < ready and order[turn] == at) }
}

spec fn highest(levels: [Int]) -> Int {
  claim every level in levels { level <= result }

  last = levels.last() else return 0
  max(last, highest(levels[..levels.size - 1]))
}

// Goes down from a pending member to one with no pending replies.
spec fn pending_leaf(up: [Int], levels: [Int], pending: [Int], at: Int) -> Int {
  require has_no_loops(up, levels), pending.size == up.size, 0 <= at < up.size, pending[at] != 0
  claim 0 <= result < up.size and pending[result] != 0 and share(up, pending, result, up.size) == 0
  decreases highest(levels) - levels[at]

  if share(up, pending, at, up.size) == 0 {
    at
  } else {
    pending_leaf(up, levels, pending, heavy_reply(up, pending, at, up.size))
  }
}

// If a member isn't in the queue, or is still pending, then nothing above it is in the queue.
proof fn top_is_waiting(up: [Int], levels: [Int], pending: [Int], turns: [Int], at: Int) {
  require has_no_loops(up, levels), pending.size == up.size, turns.size == up.size + 1
  require every other, weight in pending { weight == 1 or (weight == 0 and turns[other] >= 0) }
  require every other, turn in turns { turn < 0 or share(up, pending, other, up.size) == 0 }
  require 0 <= at < up.size, pending[at] == 1
  claim turns[up.size] < 0
  decreases levels[at]

  if up[at] < up.size { top_is_waiting(up, levels, pending, turns, up[at]) }
}

proof fn pending_has_ends(up: [Int], levels: [Int], pending: [Int], turns: [Int]) {
  require has_no_loops(up, levels),
    pending.size == up.size,
    turns.size == up.size + 1,
    pending.sum() > 0
  require every other, weight in pending { weight == 1 or (weight == 0 and turns[other] >= 0) }
  require every other, turn in turns { turn < 0 or share(up, pending, other, up.size) == 0 }
  claim turns[up.size] < 0
  claim any at in 0..up.size { pending[at] == 1 and share(up, pending, at, up.size) == 0 }

  at = pending.find(1) else 0
  top_is_waiting(up, levels, pending, turns, at)
  prove pending[pending_leaf(up, levels, pending, at)] == 1
}

// Whether it has each member once, and before its parent.
spec fn is_bottom_up(order: [u32], up: [Int]) -> Bool {
  order.size == up.size
    and (every at in order { at < up.size })
    and (every at in 0..up.size {
      any member in order { member == at }
    })
    and every turn, at in order {
      up[at] != at
        and every earlier in 0..turn { order[earlier] != at and order[earlier] != up[at] }
    }
}

proof fn queue_is_bottom_up(order: [u32], ready: Int, turns: [Int], up: [Int]) {
  require is_queue(order, ready, turns, up.size), ready >= up.size
  require every at in 0..up.size { 0 <= turns[at] < up.size }
  require every at, parent in up {
    0 <= parent <= up.size and (turns[parent] < 0 or turns[at] < turns[parent])
  }

  claim is_bottom_up(order[..up.size], up)

  pigeonhole_in_range(range_list(0, up.size), at => turns.get(at) else 0, 0, up.size)
}

spec fn is_side(places: [Place], at: Int) -> Bool {
  places.get(at) is some(place)
    and places.get(place.parent) is some(above)
    and u32.wrap(above.largest) != at
}

spec fn side_sizes_in(places: [Place]) -> List<Int> {
  range_list(0, places.size - 1)
    .map(at => if is_side(places, at) { places[at].below + 1 } else { 0 })
}

spec fn is_spaced(place: Place, at: Int, measured: [Place]) -> Bool {
  above = measured.get(place.parent) else return false
  if is_side(measured, at) {
    place.is_side == 1
      and place.row == 1 + share(parents_in(measured), side_sizes_in(measured), place.parent, at)
  } else {
    place.is_side == 0 and place.row + place.below == above.below
  }
}

spec fn are_apart(first: Place, second: Place) -> Bool {
  first.row + first.below < second.row or second.row + second.below < first.row
}

// Whether each reply's rows, counted from its parent's, are in that one's branch, and the main
// reply's end it.
spec fn are_within(places: [Place]) -> Bool {
  count = places.size - 1
  count >= 0 and every at in 0..count {
    place = places[at]
    place.parent <= count
      and (place.below == 0
        or any reply in 0..count { places[reply].parent == at and places[reply].is_side == 0 })
      and if place.parent < count {
        place.row >= 1
          and place.is_side <= 1
          and place.row + place.below <= places[place.parent].below
          and (place.is_side == 1 or place.row + place.below == places[place.parent].below)
      }
  }
}

// Whether members with the same parent, if that's before `end`, share no rows.
spec fn are_siblings_apart(places: [Place], end: Int) -> Bool {
  every later in 0..places.size - 1 {
    every at in 0..later {
      if places[at].parent == places[later].parent < end { are_apart(places[at], places[later]) }
    }
  }
}

spec fn are_spaced(places: [Place]) -> Bool {
  are_within(places) and are_siblings_apart(places, places.size - 1)
}

proof fn sides_leave_room(measured: [Place], parent: Int, end: Int) {
  require is_measured(measured),
    0 <= parent < measured.size,
    measured[parent].below > 0,
    end < measured.size
  claim share(parents_in(measured), sizes_in(measured), parent, end)
    == share(parents_in(measured), side_sizes_in(measured), parent, end)
      + if u32.wrap(measured[parent].largest) < end {
        measured[u32.wrap(measured[parent].largest)].below + 1
      } else {
        0
      }

  decreases end

  if end > 0 { sides_leave_room(measured, parent, end - 1) }
}

// Whether `places` is `measured`, with each reply spaced.
spec fn are_spaced_from(places: [Place], measured: [Place]) -> Bool {
  is_measured(measured) and places.size == measured.size and every at, place in places {
    place.parent == measured[at].parent
      and place.below == measured[at].below
      and (at == places.size - 1 or is_spaced(place, at, measured))
  }
}

proof fn reply_has_room(measured: [Place], places: [Place], at: Int) {
  require are_spaced_from(places, measured), 0 <= at < places.size - 1
  claim places[at].row >= 1 and places[at].row + places[at].below <= places[places[at].parent].below
  claim if is_side(measured, at) {
    main = u32.wrap(measured[places[at].parent].largest)
    main < places.size - 1 and places[at].row + places[at].below < places[main].row
  }

  (up, count, parent) = (parents_in(measured), places.size - 1, places[at].parent)
  share_has(up, sizes_in(measured), at, at, count)
  share_has(up, side_sizes_in(measured), at, at, count)
  sides_leave_room(measured, parent, count)
}

proof fn replies_are_spaced(measured: [Place], places: [Place]) {
  require are_spaced_from(places, measured)
  claim are_spaced(places)

  (up, count) = (parents_in(measured), places.size - 1)
  prove every at in 0..count {
    places[at].parent <= count
      and places[at].row >= 1
      and places[at].row + places[at].below <= places[places[at].parent].below
  } by {
    reply_has_room(measured, places, at)
  }

  prove every later in 0..count {
    every at in 0..later {
      if places[at].parent == places[later].parent { are_apart(places[at], places[later]) }
    }
  } by {
    reply_has_room(measured, places, at)
    reply_has_room(measured, places, later)
    share_has(up, side_sizes_in(measured), at, at, later)
  }
}

spec fn are_relative(places: [Place]) -> Bool {
  count = places.size - 1
  are_within(places)
    and are_siblings_apart(places, count + 1)
    and places[count].row == 0
    and places[count].indent == 0
    and every at in 0..count { places[at].parent < count or places[at].is_side == 0 }
}

proof fn roots_are_spaced(spaced: [Place], places: [Place], roots: [u32]) {
  require are_spaced(spaced),
    places.size == spaced.size,
    places[places.size - 1] == spaced[places.size - 1]
  require places[places.size - 1].row == 0, places[places.size - 1].indent == 0
  require every at in 0..places.size - 1 {
    if spaced[at].parent == places.size - 1 {
      (any root in roots { root == at })
        and places[at] == Place { ..spaced[at], row: places[at].row, is_side: 0 }
    } else {
      places[at] == spaced[at]
    }
  }

  require every root in roots { root < places.size - 1 }
  require every later in 0..roots.size {
    every earlier in 0..later {
      places[roots[earlier]].row + places[roots[earlier]].below < places[roots[later]].row
    }
  }

  claim are_relative(places)
}

spec fn is_placed(places: [Place], relative: [Place], at: Int) -> Bool {
  before = relative.get(at) else return false
  place = places.get(at) else return false
  above = places.get(before.parent) else return false
  place.parent == before.parent
    and place.below == before.below
    and place.is_side == before.is_side
    and place.row == before.row + above.row
    and place.indent == above.indent + place.is_side
}

spec fn last_row(place: Place) -> Int { place.row + place.below }

// Whether each member has its row and indent, in its parent's branch and apart from its siblings.
spec fn is_layout(places: [Place]) -> Bool {
  count = places.size - 1
  count >= 0 and are_siblings_apart(places, count + 1) and every at in 0..count {
    place = places[at]
    place.row < count
      and place.parent <= count
      and (place.below == 0
        or any reply in 0..count { places[reply].parent == at and places[reply].is_side == 0 })
      and if place.parent == count {
        place.indent == 0
      } else {
        above = places[place.parent]
        above.row < place.row
          and place.is_side <= 1
          and place.indent == above.indent + place.is_side
          and last_row(place) <= last_row(above)
          and (place.is_side == 1 or last_row(place) == last_row(above))
      }
  }
}

// Whether a member's parent is `outer`, or is in its branch.
spec fn is_inside(places: [Place], at: Int, outer: Int) -> Bool {
  require 0 <= at < places.size, 0 <= outer < places.size

  parent = places[at].parent
  parent < places.size - 1
    and (parent == outer
      or (places[outer].row < places[parent].row
        and last_row(places[parent]) <= last_row(places[outer])))
}

proof fn branches_nest(places: [Place], first: Int, second: Int) {
  require is_layout(places), 0 <= first < places.size - 1, 0 <= second < places.size - 1
  claim first == second
    or are_apart(places[first], places[second])
    or is_inside(places, first, second)
    or is_inside(places, second, first)
  decreases places[first].row + places[second].row

  if places[first].parent < places.size - 1 { branches_nest(places, places[first].parent, second) }
  if places[second].parent < places.size - 1 { branches_nest(places, first, places[second].parent) }
}

proof fn branch_fits(places: [Place], at: Int) {
  require is_layout(places), 0 <= at < places.size - 1
  claim last_row(places[at]) < places.size - 1
  decreases places[at].below

  prove every reply in 0..places.size - 1 {
    if places[reply].parent == at and places[reply].is_side == 0 {
      last_row(places[at]) < places.size - 1
    }
  } by {
    branch_fits(places, reply)
  }
}

proof fn rows_are_distinct(places: [Place]) {
  require is_layout(places)
  claim every later in 0..places.size - 1 {
    every at in 0..later { places[at].row != places[later].row }
  }

  claim every row in 0..places.size - 1 {
    any at in 0..places.size - 1 { places[at].row == row }
  }

  count = places.size - 1
  prove every later in 0..count {
    every at in 0..later { places[at].row != places[later].row }
  } by {
    branches_nest(places, at, later)
  }

  pigeonhole_in_range(places[..count], place => Int(place.row), 0, count)
}

// Returns the member that has a row.
spec fn owner_of(places: [Place], row: Int) -> Int {
  opaque

  require is_layout(places), 0 <= row < places.size - 1
  claim 0 <= result < places.size - 1 and places[result].row == row

  proof rows_are_distinct(places)

  places[..places.size - 1].find_where(place => place.row == row) else 0
}

spec fn row_for(member: Member, place: Place) -> Row {
  role = if place.is_side == 0 { Role.main_reply } else { Role.side_reply }
  Row { node: member.node, size: place.below +% 1, indent: place.indent, role }
}

spec fn root_row_for(member: Member, place: Place) -> Row {
  Row { ..row_for(member, place), role: if member.parent == no_node { :root } else { :loop_root } }
}

spec fn are_rows_for(rows: [Row], members: [Member], places: [Place]) -> Bool {
  is_layout(places)
    and rows.size == members.size
    and places.size == members.size + 1
    and every at, member in members {
      place = places[at]
      rows[place.row]
          == if place.parent == members.size {
            root_row_for(member, place)
          } else {
            row_for(member, place)
          }
        and rows[place.row].size == place.below + 1
    }
}

proof fn rows_are_nested(rows: [Row], members: [Member], places: [Place]) {
  require are_rows_for(rows, members, places), members.all_distinct(member => member.node)
  claim are_nested(rows) and rows.all_distinct(row => row.node)

  prove every at, row in rows { at + row.size <= rows.size } by {
    branch_fits(places, owner_of(places, at))
  }

  prove every below, inner in rows {
    every at in 0..below {
      rows[at].node != inner.node
        and if below < at + rows[at].size {
          not inner.is_root() and below + inner.size <= at + rows[at].size
        }
    }
  } by {
    branches_nest(places, owner_of(places, at), owner_of(places, below))
  }
}

proof fn reply_is_in_place(rows: [Row], members: [Member], places: [Place], at: Int) {
  require are_rows_for(rows, members, places),
    0 <= at < members.size,
    places[at].parent < members.size
  claim is_reply_to(rows, places[at].row, places[places[at].parent].row)

  prove every between in places[places[at].parent].row + 1..places[at].row {
    between + rows[between].size <= places[at].row
  } by {
    branches_nest(places, at, owner_of(places, between))
  }
}

proof fn rows_are_in_place(rows: [Row], members: [Member], places: [Place]) {
  require are_rows_for(rows, members, places)
  require every at, member in members {
    places[at].parent == members.size or members[places[at].parent].node == member.parent
  }

  claim every row in 0..rows.size {
    any at, member in members {
      member.node == rows[row].node
        and is_in_place(rows, row, member.parent, places[at].parent == members.size)
    }
  }

  prove every row in 0..rows.size {
    any at, member in members {
      member.node == rows[row].node
        and is_in_place(rows, row, member.parent, places[at].parent == members.size)
    }
  } by {
    owner = owner_of(places, row)
    parent = places[owner].parent
    if parent < members.size { reply_is_in_place(rows, members, places, owner) }
  }
}
