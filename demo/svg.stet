// Turns drawn rows into an SVG picture. Copy it as a start for a renderer of your own.

import branch_lanes { DrawnRow, Segment, main_color }
import markup

const lane_width = 32  // Cut lines that are side by side have room for labels of four digits.
const row_height = 48
const margin = 40
const caption_width = 190
const digit_width = 7
const palette: List<Text> = ["#d1495b", "#00798c", "#e08e0b", "#6a4c93", "#3f8f29", "#b5179e"]

// Every row is drawn about its own dot, so these are heights relative to that.
const top = -row_height / 2
const bottom = row_height / 2

pub fn picture(rows: [DrawnRow<Text>], captions: [Text]) -> Html {
  require rows.size == captions.size

  caption_x = x_of(rows.map(row => row.width).max() else 0) + 8

  // The margin has room for three characters of a label, so a longer one moves everything over.
  indent = digit_width * max(0, (rows.map(longest_left_label).max() else 0) - 3)
  var groups = List<Html>()
  for index, row in rows {
    is_crowded = has_crowded_stub(row)
    stubs: Html = if is_crowded { crowded_stubs(row) } else { "" }
    groups.push("""
      <g transform="translate({indent} {index * row_height + bottom})">
      {row.segments.map(segment => shape(segment, row, is_crowded))}{cut_links(row)}{stubs}
      <circle cx="{x_of(row.dot)}" cy="0" r="5" fill="{paint(row.color)}"/>
      <text x="{caption_x}" y="5" font-size="14">{captions[index]}</text>
      </g>
      """)
  }

  """
    <svg xmlns="http://www.w3.org/2000/svg" width="{indent + caption_x + caption_width}" height="{rows.size * row_height}" font-family="sans-serif">
    <rect width="100%" height="100%" fill="white"/>
    {groups}
    </svg>
    """
}

// Stubs slant out of their lane, so that they don't seem to point at whatever takes it next.
fn shape(segment: Segment<Text>, row: DrawnRow<Text>, is_crowded: Bool) -> Html {
  dot = x_of(row.dot)
  match segment {
    :arrives(color) => line("M{dot} {top} V0", color)
    :passes(from, to, color) => line("M{x_of(from)} {top} V0 {curve(x_of(from), x_of(to))}", color)
    :leaves(_, to, color) | :opens_trunk(_, to, color) =>
      line("M{dot} 0 {curve(dot, x_of(to))}", color)
    :taps(from, color) => tap(x_of(from), dot, if is_crowded { -8 } else { 0 }, color)
    :cut_line(from, label, _, color) | :cut_trunk(from, label, _, color) => {
      x = x_of(from)
      "{arrow(x, top, x + 10, top + 10, color)}{tag("{label}", x + 12, top + 14, "start")}"
    }
    :cut_link(_, _, _) | :cut_trunk_links(_, _, _) => ""  // `cut_links` draws these together.
    :resumes(_) if is_crowded => ""                       // And `crowded_stubs` draws these.
    :resumes(label) =>
      "{arrow(dot - 15, -15, dot - 4, -4, row.color)}{tag("{label}", dot - 12, 2, "end")}"
  }
}

// A row's cut links all start at its dot, so they share an arrow.
fn cut_links(row: DrawnRow<Text>) -> Html {
  labels = cut_link_labels(row)
  if labels.is_empty() { return "" }
  dot = x_of(row.dot)
  "{arrow(dot, 0, dot - 14, 14, row.color)}{tag(labels, dot - 15, 22, "end")}"
}

fn cut_link_labels(row: DrawnRow<Text>) -> Text {
  labels = row.segments.filter_map(segment => {
    if segment is :cut_link(_, label, _) | :cut_trunk_links(_, label, _) { "{label}" } else { none }
  })

  labels.join(",")
}

fn arriving_labels(row: DrawnRow<Text>) -> Text {
  row.segments
    .filter_map(segment => if segment is :resumes(label) { "{label}" } else { none })
    .join(",")
}

// Whether a stub that arrives has to share the dot with another, or with a tap.
fn has_crowded_stub(row: DrawnRow<Text>) -> Bool {
  stubs = row.segments.count(segment => segment is :resumes(_))
  stubs > 1 or (stubs == 1 and row.segments.any(segment => segment is :taps(_, _)))
}

// These share a level arrow, which the taps pass above. Their labels may reach across other lanes,
// so they're painted last, with a white outline.
fn crowded_stubs(row: DrawnRow<Text>) -> Html {
  dot = x_of(row.dot)
  shaft = line("M{dot - 17} 0 H{dot - 7} M{dot - 11} -4 L{dot - 7} 0 L{dot - 11} 4", row.color)
  labels = tag(arriving_labels(row), dot - 18, 4, "end")
  "{shaft}<g stroke='white' stroke-width='3' paint-order='stroke'>{labels}</g>"
}

// The most characters that are written to the left of the row's dot.
fn longest_left_label(row: DrawnRow<Text>) -> Int {
  max(cut_link_labels(row).size, arriving_labels(row).size)
}

fn x_of(lane: Int) -> Int { margin + lane * lane_width }

fn paint(color: Size) -> Str {
  if color == main_color { "#222222" } else { palette[color % palette.size] }
}

// From the level of the dot to the bottom edge, where it ends pointing straight down.
fn curve(from: Int, to: Int) -> Text { "C{from} {bottom * 2 / 3} {to} {bottom / 3} {to} {bottom}" }

fn line(path: Str, color: Size) -> Html {
  "<path d='{path}' fill='none' stroke='{paint(color)}' stroke-width='2'/>"
}

// Down from the top edge, across at `level`, and into the dot.
fn tap(from: Int, dot: Int, level: Int, color: Size) -> Html {
  step = 6 * (dot - from).sign()
  corner = "V{level - 6} Q{from} {level} {from + step} {level}"
  line("M{from} {top} {corner} H{dot - step} L{dot} 0", color)
}

// An arrow that slants down to the left or the right.
fn arrow(from_x: Int, from_y: Int, x: Int, y: Int, color: Size) -> Html {
  barb = 6 * (from_x - x).sign()
  line("M{from_x} {from_y} L{x} {y} M{x + barb} {y} H{x} V{y - 6}", color)
}

fn tag(labels: Str, x: Int, y: Int, anchor: Str) -> Html {
  "<text x='{x}' y='{y}' font-size='10' text-anchor='{anchor}'>{labels}</text>"
}
