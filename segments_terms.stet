// The terms in which segments.stet says that a row's segments are right.

part of segments

// An ordinary line that leads to the row is in its dot's lane, and any trunk that might be cut has
// a target left.
pub spec fn Plan.can_be_drawn(self) -> Bool {
  (every lane in 0..@above.size {
    if leads_to(@above, lane, @row.id) { lane == @dot.lane }
  })
    and (every lane in 0..@above.size {
      if @above[lane]?.goal is some(:trunk(start)) {
        @visits.get(start) == :ends or has_targets(@trunks, start)
      }
    })
    and if @opening is some(trunk) {
      trunk.first_link < @row.links.size and has_targets(@trunks, trunk.start())
    }
}

// Each segment is one that the plan calls for, and none is drawn twice.
pub spec fn Plan.is_followed_by(self, segments: [Segment<Id>]) -> Bool {
  every segment in segments { @calls_for(segment) } and are_different(segments, @dot.lane)
}

// The segment leads where the plan says, in the right color, and is a cut only if it has to be.
spec fn Plan.calls_for(self, segment: Segment<Id>) -> Bool {
  @ends_agree(segment)
    and not @is_needless_cut(segment)
    and has_right_color(segment, @above, @below, @dot)
}

// The stubs among the segments account for just the difference between what was owed above the row
// and what's owed now.
pub spec fn Plan.has_right_stubs(
  self,
  segments: [Segment<Id>],
  earlier: Stubs<Id>,
  now: Stubs<Id>,
) -> Bool {
  every segment in segments { has_right_label(segment, @row.id, earlier, now) }
    and has_each_owed_stub(segments, earlier, @row.id)
    and has_stub_for_each_new_label(segments, earlier, now, @row.id)
    and reuses_no_label(earlier, now, @row.id)
    and @awaits_nothing_new(earlier, now)
}

// The segments follow the plan for just so many of the lanes above and of the row's links.
spec fn Plan.has_drawn(self, segments: [Segment<Id>], lane_count: Int, link_count: Int) -> Bool {
  @is_followed_by(segments)
    and @shows_lines(segments, lane_count)
    and shows_links(segments, link_count)
    and every segment in segments {
      (segment.top_lane(@dot.lane) else -1) < lane_count and (segment.link() else -1) < link_count
    }
}

// Partway through the row, the labels that it was owed are kept in use too, and no others.
spec fn Plan.has_right_stubs_so_far(
  self,
  segments: [Segment<Id>],
  earlier: Stubs<Id>,
  now: Stubs<Id>,
) -> Bool {
  @has_right_stubs(segments, earlier, now)
    and earlier.arrived.is_empty()
    and every label: Size { now.arrived.has(label) == earlier.owes(label, @row.id) }
}

// If the stubs were right `before` this segment, they're right `after` it. Each function that makes
// a segment claims this, since proving it all in `draw` would double the time of a user's release.
spec fn Plan.keeps_stubs_right(
  self,
  segment: Segment<Id>,
  before: Stubs<Id>,
  after: Stubs<Id>,
) -> Bool {
  every earlier: Stubs<Id> {
    every segments: List<Segment<Id>> {
      if @has_right_stubs_so_far(segments, earlier, before) {
        @has_right_stubs_so_far(segments + [segment], earlier, after)
      }
    }
  }
}

// Whether both ends of a segment agree on where it leads.
pub spec fn Plan.ends_agree(self, segment: Segment<Id>) -> Bool {
  single_links = min(@opening?.first_link else @row.links.size, @row.links.size)
  match segment {
    :arrives(_) => reaches(@above, @dot.lane, @row.id, @visits)
    :taps(from, _) => from != @dot.lane and reaches(@above, from, @row.id, @visits)
    :passes(from, to, _) => from != @dot.lane
      and from < @above.size
      and @above[from] is some(line)
      and not line.ends_at(@row.id, @visits)
      and has_goal(@below, to, line.goal)
    :leaves(link, to, _) => link < single_links and leads_to(@below, to, @row.links[link].target)
    :cut_line(from, _, target, _) => leads_to(@above, from, target) and target != @row.id
    :cut_link(link, _, target) => link < single_links and @row.links[link].target == target
    :resumes(_) => true
    :opens_trunk(first_link, to, _) => @opening is some(trunk)
      and trunk.first_link == first_link
      and has_goal(@below, to, :trunk(trunk.start()))
    :cut_trunk(from, _, targets, _) => from < @above.size
      and @above[from]?.goal is some(:trunk(start))
      and @visits.get(start) != :ends
      and are_left(targets, @trunks, start)
    :cut_trunk_links(first_link, _, targets) => @opening is some(trunk)
      and trunk.first_link == first_link
      and are_left(targets, @trunks, trunk.start())
  }
}

spec fn has_targets<Id: Key + Owned + Copy>(trunks: Trunks<Id>, start: Size) -> Bool {
  trunks.get(start) is some(trunk) and not trunk.left.is_empty()
}

// Whether these are just the targets that a trunk has left, each once.
spec fn are_left<Id: Key + Owned + Copy>(targets: [Id], trunks: Trunks<Id>, start: Size) -> Bool {
  has_no_repeats(targets)
    and trunks.get(start) is some(trunk)
    and every id: Id { targets.has(id) == trunk.left.has(id) }
}

// A stub that arrives at the row `id` was owed to it. One that starts there wasn't, and is owed to
// just the targets that it names. A trunk's has a label that was free.
pub spec fn has_right_label<Id: Key + Owned + Copy>(
  segment: Segment<Id>,
  id: Id,
  above: Stubs<Id>,
  below: Stubs<Id>,
) -> Bool {
  match segment {
    :resumes(label) => above.owes(label, id)
    :cut_line(_, label, target, _) | :cut_link(_, label, target) => label <= below.highest_label
      and not above.owes(label, id)
      and below.owes(label, target)
      and every each: Id { each == target or not below.owes(label, each) }
    :cut_trunk(_, label, targets, _) | :cut_trunk_links(_, label, targets) => label
        <= below.highest_label
      and not above.is_taken(label)
      and targets.size > 0
      and below.owes(label, targets[0])
      and every each: Id { below.owes(label, each) == targets.has(each) }
    :arrives(_) | :passes(_, _, _) | :leaves(_, _, _) | :taps(_, _) | :opens_trunk(_, _, _) => true
  }
}

// Whether a segment cuts a line that goes on below, or a link that has a line.
pub spec fn Plan.is_needless_cut(self, segment: Segment<Id>) -> Bool {
  match segment {
    :cut_line(from, _, _, _) | :cut_trunk(from, _, _, _) => from != @dot.lane
      and from < @above.size
      and @above[from] is some(line)
      and (has_goal(@below, from, line.goal)
        or has_goal(@below, from - 1, line.goal)
        or has_goal(@below, 0, line.goal))
    :cut_link(_, _, target) => any lane in 0..@below.size { leads_to(@below, lane, target) }
    :cut_trunk_links(_, _, _) => @opening is some(trunk)
      and any lane in 0..@below.size { has_goal(@below, lane, :trunk(trunk.start())) }
    :arrives(_) | :passes(_, _, _) | :leaves(_, _, _) | :resumes(_) => false
    :taps(_, _) | :opens_trunk(_, _, _) => false
  }
}

// Each line in the first lanes runs into the dot if it reaches the row, and goes on unless it ends
// there.
pub spec fn Plan.shows_lines(self, segments: [Segment<Id>], lane_count: Int) -> Bool {
  lane_count <= @above.size and every lane in 0..lane_count {
    if @above[lane] is some(line) {
      (not line.reaches(@row.id, @visits)
          or has_start_in(segments, lane, @dot.lane, meets_dot: true))
        and (line.ends_at(@row.id, @visits)
          or has_start_in(segments, lane, @dot.lane, meets_dot: false))
    }
  }
}

// Each of a row's first links has a segment of its own.
pub spec fn shows_links<Id: Key + Owned + Copy>(segments: [Segment<Id>], link_count: Int) -> Bool {
  every link in 0..link_count { segments.any(segment => segment.link() == link) }
}

pub spec fn has_start_in<Id: Key + Owned + Copy>(
  segments: [Segment<Id>],
  lane: Int,
  dot: Size,
  meets_dot: Bool,
) -> Bool {
  any segment in segments {
    segment.top_lane(dot) == lane and segment.meets_dot() == meets_dot
  }
}

// Whether every stub that the row `id` is owed arrives.
pub spec fn has_each_owed_stub<Id: Key + Owned + Copy>(
  segments: [Segment<Id>],
  stubs: Stubs<Id>,
  id: Id,
) -> Bool {
  every label: Size {
    if stubs.owes(label, id) { segments.has(:resumes(label)) }
  }
}

// Whether each label that's owed below the row `id` was owed above it too, or has a stub there.
pub spec fn has_stub_for_each_new_label<Id: Key + Owned + Copy>(
  segments: [Segment<Id>],
  above: Stubs<Id>,
  below: Stubs<Id>,
  id: Id,
) -> Bool {
  every label: Size {
    every each: Id {
      if below.owes(label, each) {
        (each != id and above.owes(label, each))
          or any segment in segments { segment.starts_stub(label) }
      }
    }
  }
}

// A segment has the color of its line, but a row's first link has the dot's.
pub spec fn has_right_color<Id: Key + Owned + Copy>(
  segment: Segment<Id>,
  above: [Line<Id>?],
  below: [Line<Id>?],
  dot: Dot,
) -> Bool {
  match segment {
    :arrives(color) => dot.lane < above.size and above[dot.lane]?.color == color
    :passes(from, _, color) | :cut_line(from, _, _, color) =>
      from < above.size and above[from]?.color == color
    :taps(from, color) | :cut_trunk(from, _, _, color) =>
      from < above.size and above[from]?.color == color
    :leaves(0, _, color) => color == dot.color
    :leaves(_, to, color) | :opens_trunk(_, to, color) =>
      to < below.size and below[to]?.color == color
    :cut_link(_, _, _) | :resumes(_) | :cut_trunk_links(_, _, _) => true
  }
}

// No two segments start in the same lane or for the same link, unless just one of them runs into
// the dot, and no stub arrives twice.
pub spec fn are_different<Id: Key + Owned + Copy>(segments: [Segment<Id>], dot: Size) -> Bool {
  every j in 0..segments.size {
    every i in 0..j {
      segments[i].top_lane(dot) != segments[j].top_lane(dot)
        or segments[i].link() != segments[j].link()
        or segments[i].meets_dot() != segments[j].meets_dot()
        or (segments[i] is :resumes(a) and segments[j] is :resumes(b) and a != b)
    }
  }
}

// No label that's taken changes its targets, but for losing the row `id`, where it was matched.
pub spec fn reuses_no_label<Id: Key + Owned + Copy>(
  above: Stubs<Id>,
  below: Stubs<Id>,
  id: Id,
) -> Bool {
  below.highest_label >= above.highest_label
    and below.restart_labels_after() == above.restart_labels_after()
    and every each: Id {
      if above.awaits(each) and each != id { below.awaits(each) }
    }
    and every label: Size {
      every each: Id {
        if above.is_taken(label) {
          below.owes(label, each) == (above.owes(label, each) and each != id)
        }
      }
    }
}

// A stub is owed only to the target of one of the row's links, of a trunk, or of a line or a stub
// from above that leads past the row.
pub spec fn Plan.awaits_nothing_new(self, earlier: Stubs<Id>, stubs: Stubs<Id>) -> Bool {
  every id: Id {
    if stubs.awaits(id) {
      @row.links_to(id)
        or (any _, trunk in @trunks { trunk.left.has(id) })
        or (id != @row.id
          and (earlier.awaits(id) or any lane in 0..@above.size { leads_to(@above, lane, id) }))
    }
  }
}
