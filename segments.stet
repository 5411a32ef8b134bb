// Works out a row's segments from the lanes above and below it. Whatever has no lane below is cut.

part segments_terms

import ./branch_lanes { Row, Segment }
import ./layout { Dot, Goal, Line, Opening, Visits, has_goal, lane_to, leads_to, reaches }
import ./stubs { Stubs, has_no_repeats }
import ./trunks { Trunks }

pub fn between<Id: Key + Owned + Copy>(
  above: [Line<Id>?],
  below: [Line<Id>?],
  row: Row<Id>,
  dot: Dot,
  visits: Visits,
  opening: Opening?,
  trunks: Trunks<Id>,
  edit stubs: Stubs<Id>,
) -> List<Segment<Id>> {
  proved require every lane in 0..above.size {
    if leads_to(above, lane, row.id) { lane == dot.lane }
  }

  proved require every lane in 0..above.size {
    if above[lane]?.goal is some(:trunk(start)) {
      visits.get(start) == :ends or has_targets(trunks, start)
    }
  }

  proved require if opening is some(trunk) {
    trunk.first_link < row.links.size and has_targets(trunks, trunk.weight.row)
  }

  proved require stubs.arrived.is_empty()
  claim stubs.arrived.is_empty()
  claim every segment in result {
    ends_agree(segment, above, below, row, dot.lane, visits, opening, trunks)
  }

  claim every segment in result { has_right_label(segment, row.id, old stubs, stubs) }
  claim every segment in result {
    not is_needless_cut(segment, above, below, dot.lane, opening)
  }

  claim every segment in result { has_right_color(segment, above, below, dot) }
  claim has_each_owed_stub(result, old stubs, row.id)
  claim are_different(result, dot.lane)
  claim reuses_no_label(old stubs, stubs, row.id)
  claim has_stub_for_each_new_label(result, old stubs, stubs, row.id)
  claim awaits_nothing_new(old stubs, stubs, row, above, trunks)
  claim every lane in 0..above.size {
    shows_line(result, above[lane], lane, row.id, dot.lane, visits)
  }

  claim every link in 0..(opening?.first_link else row.links.size) {
    result.any(segment => segment.link() == link)
  }

  claim if opening is some(trunk) { result.any(segment => segment.link() == trunk.first_link) }

  single_links = row.links[..opening?.first_link else row.links.size]
  var segments = List<Segment<Id>>()
  segments.reserve(above.size + single_links.size + 1)
  resume(edit segments, edit stubs, row.id)
  for from, lane in above {
    invariant every segment in segments {
      ends_agree(segment, above, below, row, dot.lane, visits, opening, trunks)
    }

    invariant every segment in segments { has_right_label(segment, row.id, old stubs, stubs) }
    invariant every segment in segments {
      not is_needless_cut(segment, above, below, dot.lane, opening)
    }

    invariant every segment in segments { has_right_color(segment, above, below, dot) }
    invariant has_each_owed_stub(segments, old stubs, row.id)
      and holds_arrivals(old stubs, stubs, row.id)
    invariant are_different(segments, dot.lane)
    invariant reuses_no_label(old stubs, stubs, row.id)
    invariant has_stub_for_each_new_label(segments, old stubs, stubs, row.id)
    invariant awaits_nothing_new(old stubs, stubs, row, above, trunks)
    invariant every done in 0..from {
      shows_line(segments, above[done], done, row.id, dot.lane, visits)
    }

    invariant every segment in segments {
      segment.link() is none and (segment.top_lane(dot.lane) else -1) < from
    }

    line = lane else continue

    // Only a trunk can reach the dot from another lane, which saves comparing ids.
    if (from == dot.lane or line.goal is :trunk(_)) and line.reaches(row.id, visits) {
      segments.push(if from == dot.lane { :arrives(line.color) } else { :taps(from, line.color) })
      if line.ends_at(row.id, visits) { continue }
    }

    if from != dot.lane and lane_below(below, from, line.goal) is some(to) {
      segments.push(:passes(from, to, line.color))
    } else {
      match line.goal {
        :row(target) => segments.push(:cut_line(from, stubs.open(target), target, line.color))
        :trunk(start) => {
          targets = trunks[start].targets()
          segments.push(:cut_trunk(from, stubs.open_trunk(targets), targets, line.color))
        }
      }
    }
  }

  for index, link in single_links {
    invariant every segment in segments {
      ends_agree(segment, above, below, row, dot.lane, visits, opening, trunks)
    }

    invariant every segment in segments { has_right_label(segment, row.id, old stubs, stubs) }
    invariant every segment in segments {
      not is_needless_cut(segment, above, below, dot.lane, opening)
    }

    invariant every segment in segments { has_right_color(segment, above, below, dot) }
    invariant has_each_owed_stub(segments, old stubs, row.id)
      and holds_arrivals(old stubs, stubs, row.id)
    invariant are_different(segments, dot.lane)
    invariant reuses_no_label(old stubs, stubs, row.id)
    invariant has_stub_for_each_new_label(segments, old stubs, stubs, row.id)
    invariant awaits_nothing_new(old stubs, stubs, row, above, trunks)
    invariant every done in 0..above.size {
      shows_line(segments, above[done], done, row.id, dot.lane, visits)
    }

    invariant every done in 0..index { segments.any(segment => segment.link() == done) }
    invariant every segment in segments { (segment.link() else -1) < index }

    if lane_to(below, link.target) is some(to) and below[to] is some(line) {
      segments.push(:leaves(index, to, if index == 0 { dot.color } else { line.color }))
    } else {
      segments.push(:cut_link(index, stubs.open(link.target), link.target))
    }
  }

  if opening is some(trunk) {
    start = trunk.weight.row
    if below.find_where(slot => slot?.goal == :trunk(start)) is some(to)
        and below[to] is some(line) {
      segments.push(:opens_trunk(trunk.first_link, to, line.color))
    } else {
      targets = trunks[start].targets()
      segments.push(:cut_trunk_links(trunk.first_link, stubs.open_trunk(targets), targets))
    }
  }

  stubs.end_row()
  segments
}

// Starts a row's segments with the stubs that it's owed.
fn resume<Id: Key + Owned + Copy>(edit segments: List<Segment<Id>>, edit stubs: Stubs<Id>, id: Id) {
  proved require segments.is_empty() and stubs.arrived.is_empty()
  claim holds_arrivals(old stubs, stubs, id)
  claim every segment in segments { segment is :resumes(label) and (old stubs).owes(label, id) }
  claim every j in 0..segments.size {
    every i in 0..j { segments[i] != segments[j] }
  }

  claim has_each_owed_stub(segments, old stubs, id) and reuses_no_label(old stubs, stubs, id)
  claim every label: Size {
    every other: Id {
      stubs.owes(label, other) == (other != id and (old stubs).owes(label, other))
    }
  }

  claim every other: Id {
    stubs.awaits(other) == (other != id and (old stubs).awaits(other))
  }

  if stubs.close(id) is some(label) { segments.push(:resumes(label)) }
  for label in stubs.close_trunks(id) { segments.push(:resumes(label)) }
}

// Where the line in lane `from` goes on. It can only have stayed, shifted by one lane or joined the
// main line, and trying just those keeps a wide gutter fast.
fn lane_below<Id: Key + Owned + Copy>(below: [Line<Id>?], from: Size, goal: Goal<Id>) -> Size? {
  if has_goal(below, from, goal) { return from }
  if has_goal(below, from - 1, goal) { return from - 1 }
  if has_goal(below, 0, goal) { return 0 }
  none
}
