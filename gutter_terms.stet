// The terms in which branch_lanes.stet and proved.stet say what a Gutter draws.

part of branch_lanes

// This lets proved.stet read the private field.
internal spec fn Gutter.lane_layout(self) -> Layout<Id> { @layout }

internal spec fn Gutter.has_same_lines_as(self, other: Gutter<Id>) -> Bool {
  identical(@layout, other.layout) and identical(@trunks, other.trunks)
}

// The weight of the best link to `target` that the line in `lane` has left, if it has one.
internal spec fn Gutter.weight_to(self, lane: Int, target: Id) -> Weight? {
  if not (0 <= lane < @layout.lanes.size) { return none }
  line = try @layout.lanes[lane]
  match line.goal {
    :row(id) => if id == target { line.weight } else { none }
    :trunk(start) => {
      trunk = try @trunks.get(start)
      Weight { importance: try trunk.left.get(target), row: start }
    }
  }
}

// Whether the lane has a line or a trunk that leads to the target.
internal spec fn Gutter.has_line(self, lane: Int, target: Id) -> Bool {
  @weight_to(lane, target) is not none
}

internal spec fn Gutter.has_trunk(self, lane: Int) -> Bool {
  0 <= lane < @layout.lanes.size and @layout.lanes[lane]?.goal is some(:trunk(_))
}

// Whether the lane leads to the target, by the main line or a link that's at least this heavy.
internal spec fn Gutter.carries(self, lane: Int, target: Id, weight: Weight) -> Bool {
  @weight_to(lane, target) is some(best)
    and (best.is_at_least(weight) or @layout.lanes[lane]?.color == main_color)
}

// The same, for any target but the row `id`.
spec fn Gutter.carries_past(self, lane: Int, id: Id, weight: Weight) -> Bool {
  any target: Id { target != id and @carries(lane, target, weight) }
}

// Whether the gutter is full at the top of the row `id`, where links to it have stopped counting.
internal spec fn Gutter.is_full_above(self, id: Id, weight: Weight) -> Bool {
  @layout.lanes.size == @max_lanes() and every lane in 0..@layout.lanes.size {
    @carries_past(lane, id, weight) or (lane == 0 and @layout.main is not none and @max_lanes() > 1)
  }
}

// Whether a segment of the next row, `id`, touches its dot only for a line or a stub that leads
// there.
spec fn Gutter.respects_dot(self, segment: Segment<Id>, id: Id, dot: Size) -> Bool {
  match segment {
    :passes(from, _, _) => from != dot
    :arrives(_) => @has_line(dot, id)
    :taps(from, _) => from != dot and @has_trunk(from) and @has_line(from, id)
    :resumes(label) => @has_stub(label, id)
    else => true
  }
}

// Whether a segment starts a link by itself or on the trunk, whichever the row asks for.
spec fn Row.calls_for(self, segment: Segment<Id>, is_main: Bool) -> Bool {
  shared = @first_shared_link(is_main)
  match segment {
    :leaves(link, _, _) | :cut_link(link, _, _) => link < min(shared else @links.size, @links.size)
    :opens_trunk(link, _, _) | :cut_trunk_links(link, _, _) => shared == link
    else => true
  }
}

// Whether a segment from the top edge leads on to just what its line has left after the row `id`.
spec fn Gutter.continues_line(self, segment: Segment<Id>, above: Gutter<Id>, id: Id) -> Bool {
  match segment {
    :passes(from, to, _) => (any target: Id { @has_line(to, target) }) and every target: Id {
      @has_line(to, target) == (above.has_line(from, target) and target != id)
    }
    :cut_line(from, _, target, _) => target != id
      and above.has_line(from, target)
      and every each: Id { each == target or not above.has_line(from, each) }
    :cut_trunk(from, _, targets, _) => not targets.is_empty() and every target: Id {
      targets.has(target) == (above.has_line(from, target) and target != id)
    }
    else => true
  }
}

// Whether a segment from the dot leads on to just the targets of the links that it starts.
spec fn Gutter.continues_link(self, segment: Segment<Id>, row: Row<Id>) -> Bool {
  match segment {
    :leaves(link, to, _) => link < row.links.size
      and @has_line(to, row.links[link].target)
      and every id: Id { id == row.links[link].target or not @has_line(to, id) }
    :cut_link(link, _, target) => row.links.get(link)?.target == target
    :opens_trunk(first, to, _) => every id: Id {
      @has_line(to, id) == row.shares_link_to(id, first)
    }
    :cut_trunk_links(first, _, targets) => every id: Id {
      targets.has(id) == row.shares_link_to(id, first)
    }
    else => true
  }
}

spec fn Gutter.cuts_line_fairly(
  self,
  segment: Segment<Id>,
  above: Gutter<Id>,
  id: Id,
  dot: Size,
) -> Bool {
  if segment is :cut_line(from, _, _, _) | :cut_trunk(from, _, _, _) {
    every weight: Weight {
      if above.carries_past(from, id, weight) {
        if from == dot { above.is_full_above(id, weight) } else { @layout.is_full_for(weight) }
      }
    }
  } else {
    true
  }
}

spec fn Gutter.cuts_link_fairly(
  self,
  segment: Segment<Id>,
  above: Gutter<Id>,
  row: Row<Id>,
) -> Bool {
  every link in 0..row.links.size {
    if segment is :cut_link(_, _, _) | :cut_trunk_links(_, _, _) and segment.starts(link) {
      @layout.is_full_for(above.layout.weight_of(row.links[link]))
    }
  }
}

spec fn Gutter.keeps_weights(self, segment: Segment<Id>, above: Gutter<Id>, row: Row<Id>) -> Bool {
  match segment {
    :passes(from, to, _) => every id: Id {
      every weight: Weight {
        if id != row.id and above.carries(from, id, weight) { @carries(to, id, weight) }
      }
    }
    :leaves(_, to, _) | :opens_trunk(_, to, _) => every link in 0..row.links.size {
      if segment.starts(link) {
        @carries(to, row.links[link].target, above.layout.weight_of(row.links[link]))
      }
    }
    else => true
  }
}

// Each link that's in a lane is one of the row's, or was in a lane above it and leads past it.
spec fn Gutter.has_weights_from(self, above: Gutter<Id>, row: Row<Id>) -> Bool {
  every lane in 0..@layout.lanes.size {
    every id: Id {
      if @weight_to(lane, id) is some(weight) { above.gives_weight(row, id, weight) }
    }
  }
}

spec fn Gutter.gives_weight(self, row: Row<Id>, id: Id, weight: Weight) -> Bool {
  (weight.row == @layout.row_count and row.has_link(id, weight.importance))
    or (id != row.id and any from in 0..@layout.lanes.size { @weight_to(from, id) == weight })
}

spec fn DrawnRow.is_colored_right(
  self,
  above: Layout<Id>,
  below: Layout<Id>,
  row: Row<Id>,
  has_arrival: Bool,
) -> Bool {
  dot = Dot { lane: @dot, color: @color }
  above.gives_dot_color(row.id, dot, has_arrival)
    and below.last_color >= max(above.last_color, dot.color)
    and every segment in @segments {
      segments.has_right_color(segment, above.lanes, below.lanes, dot)
    }
    and every slot in below.lanes {
      if slot is some(line) { above.gives_line_color(line, row, dot) }
    }
}

spec fn DrawnRow.draws_lines_of(self, above: Gutter<Id>, id: Id) -> Bool {
  every lane in 0..above.layout.lanes.size {
    every target: Id {
      if above.has_line(lane, target) {
        segments.has_start_in(@segments, lane, @dot, meets_dot: target == id)
      }
    }
  }
}

spec fn DrawnRow.draws_links_of(self, row: Row<Id>) -> Bool {
  every link in 0..row.links.size {
    any segment in @segments { segment.starts(link) }
  }
}

internal spec fn Gutter.has_stub(self, label: Size, target: Id) -> Bool {
  @stubs.owes(label, target)
}

internal spec fn Gutter.has_trunk_stub(self, label: Size, target: Id) -> Bool {
  @stubs.trunk_labels.get(target) is some(owed) and owed.has(label)
}

internal spec fn Gutter.has_given_out(self, label: Size) -> Bool { label <= @stubs.highest_label }

internal fn Gutter.restart_labels_after(self) -> LabelLimit? { @stubs.restart_labels_after() }

internal spec fn Gutter.is_open(self, id: Id) -> Bool {
  @stubs.awaits(id) or any lane in 0..@layout.lanes.size { @has_line(lane, id) }
}

// Whether this is the id of the main line's next row.
internal spec fn Gutter.awaits_main(self, id: Id) -> Bool { @layout.main == id }

internal spec fn Gutter.is_missing(self, id: Id) -> Bool { @is_open(id) or @awaits_main(id) }

internal spec fn Row.links_to(self, id: Id) -> Bool {
  any link in @links { link.target == id }
}

internal spec fn Row.has_link(self, id: Id, importance: Int) -> Bool {
  any link in @links { link.target == id and link.importance == importance }
}

// Whether one of the links from index `first` on leads to `id`.
internal spec fn Row.shares_link_to(self, id: Id, first: Size) -> Bool {
  any link in first..@links.size { @links[link].target == id }
}

// The index of the first link that's on the row's trunk, if it has one.
internal spec fn Row.first_shared_link(self, is_main: Bool) -> Size? {
  first: Size = if is_main { 1 } else { 0 }
  has_two_targets = any link in first..@links.size { @links[link].target != @links[first].target }
  if @shares_trunk and has_two_targets { first } else { none }
}

internal spec fn comes_after<Id: Key + Owned + Copy>(rows: [Row<Id>], index: Int, id: Id) -> Bool {
  any later in 0..rows.size { later > index and rows[later].id == id }
}

// Whether one of the rows has a link to `id` that leads to none of them.
internal spec fn is_awaited<Id: Key + Owned + Copy>(rows: [Row<Id>], id: Id) -> Bool {
  any index in 0..rows.size {
    rows[index].links_to(id) and not comes_after(rows, index, id)
  }
}

// What's open is just what these rows await, and what was open `before` them and hasn't come.
spec fn Gutter.has_open_links_of(self, rows: [Row<Id>], before: Gutter<Id>) -> Bool {
  every id: Id {
    @is_open(id) == (is_awaited(rows, id) or (before.is_open(id) and not comes_after(rows, -1, id)))
  }
}

// The same goes for what's missing, which includes the main line's first row.
spec fn Gutter.misses_targets_of(self, rows: [Row<Id>], before: Gutter<Id>) -> Bool {
  every id: Id {
    @is_missing(id)
      == (is_awaited(rows, id) or (before.is_missing(id) and not comes_after(rows, -1, id)))
  }
}

// Whether a segment is the start of the row's link at this index.
internal fn Segment.starts(self, link: Int) -> Bool {
  if self is :opens_trunk(first, _, _) | :cut_trunk_links(first, _, _) {
    first <= link
  } else {
    @link() == link
  }
}

internal fn Segment.starts_stub(self, label: Size) -> Bool {
  match self {
    :cut_line(_, own, _, _) | :cut_link(_, own, _) => own == label
    :cut_trunk(_, own, _, _) | :cut_trunk_links(_, own, _) => own == label
    else => false
  }
}

spec fn Segment.ends_in(self, lane: Int) -> Bool {
  match self {
    :passes(_, to, _) | :leaves(_, to, _) | :opens_trunk(_, to, _) => to == lane
    :arrives(_) | :cut_line(_, _, _, _) | :cut_link(_, _, _) | :resumes(_) => false
    :taps(_, _) | :cut_trunk(_, _, _, _) | :cut_trunk_links(_, _, _) => false
  }
}

spec fn Segment.fits(self, width: Int) -> Bool {
  match self {
    :passes(from, to, _) => from < width and to < width
    :leaves(_, lane, _) | :cut_line(lane, _, _, _) => lane < width
    :taps(lane, _) | :opens_trunk(_, lane, _) | :cut_trunk(lane, _, _, _) => lane < width
    :arrives(_) | :cut_link(_, _, _) | :resumes(_) | :cut_trunk_links(_, _, _) => true
  }
}

internal spec data Run<Id: Key + Owned + Copy> { gutter: Gutter<Id>, drawn: List<DrawnRow<Id>> }

// What comes of adding the rows one at a time. It's none only if a call doesn't return.
internal spec fn one_by_one<Id: Key + Owned + Copy>(
  gutter: Gutter<Id>,
  rows: [Row<Id>],
) -> Run<Id>? {
  last = rows.last() else return Run { gutter, drawn: [] }
  before = try one_by_one(gutter, rows[..rows.size - 1])
  (after, drawn) = try added(before.gutter, last)
  Run { gutter: after, drawn: before.drawn + [drawn] }
}

fn added<Id: Key + Owned + Copy>(gutter: Gutter<Id>, row: Row<Id>) -> (Gutter<Id>, DrawnRow<Id>)? {
  var after = copy gutter
  drawn = after.add(row)
  (after, drawn)
}
