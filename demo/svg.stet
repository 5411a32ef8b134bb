// Turns drawn rows into an SVG picture. Copy it as a start for a renderer of your own.

import branch_lanes { DrawnRow, Segment, main_color }
import markup

const lane_width = 32  // Cut lines that are side by side have room for labels of four digits.
const row_height = 48
const margin = 40
const caption_width = 190
const digit_width = 7
const palette: List<Text> = ["#d1495b", "#00798c", "#e08e0b", "#6a4c93", "#3f8f29", "#b5179e"]

// Every row is drawn about its own dot, so these are heights relative to that.
const top = -row_height / 2
const bottom = row_height / 2

pub fn picture(rows: [DrawnRow<Text>], captions: [Text]) -> Html {
  require rows.size == captions.size

  caption_x = x_of(rows.map(row => row.width).max() else 0) + 8

  // The margin has room for three characters of a label, so a longer one moves everything over.
  indent = digit_width * max(0, (rows.map(longest_left_label).max() else 0) - 3)
  var groups = List<Html>()
  for index, row in rows {
    groups.push("""
      <g transform="translate({indent} {index * row_height + bottom})">
      {row.segments.map(segment => shape(segment, row))}{cut_links(row)}
      <circle cx="{x_of(row.dot)}" cy="0" r="5" fill="{paint(row.color)}"/>
      <text x="{caption_x}" y="5" font-size="14">{captions[index]}</text>
      </g>
      """)
  }

  """
    <svg xmlns="http://www.w3.org/2000/svg" width="{indent + caption_x + caption_width}" height="{rows.size * row_height}" font-family="sans-serif">
    <rect width="100%" height="100%" fill="white"/>
    {groups}
    </svg>
    """
}

// Stubs slant out of their lane, so that they don't seem to point at whatever takes it next.
fn shape(segment: Segment<Text>, row: DrawnRow<Text>) -> Html {
  dot = x_of(row.dot)
  match segment {
    :arrives(color) => line("M{dot} {top} V0", color)
    :passes(from, to, color) => line("M{x_of(from)} {top} V0 {curve(x_of(from), x_of(to))}", color)
    :leaves(_, to, color) => line("M{dot} 0 {curve(dot, x_of(to))}", color)
    :cut_line(from, label, _, color) => {
      x = x_of(from)
      "{arrow(x, top, x + 10, top + 10, color)}{tag("{label}", x + 12, top + 14, "start")}"
    }
    :cut_link(_, _, _) => ""  // `cut_links` draws these together.
    :resumes(label) =>
      "{arrow(dot - 15, -15, dot - 4, -4, row.color)}{tag("{label}", dot - 12, 2, "end")}"
  }
}

// A row's cut links all start at its dot, so they share an arrow.
fn cut_links(row: DrawnRow<Text>) -> Html {
  labels = cut_link_labels(row)
  if labels.is_empty() { return "" }
  dot = x_of(row.dot)
  "{arrow(dot, 0, dot - 14, 14, row.color)}{tag(labels, dot - 15, 22, "end")}"
}

fn cut_link_labels(row: DrawnRow<Text>) -> Text {
  row.segments
    .filter_map(segment => if segment is :cut_link(_, label, _) { "{label}" } else { none })
    .join(",")
}

// The most characters that are written to the left of the row's dot.
fn longest_left_label(row: DrawnRow<Text>) -> Int {
  var longest = cut_link_labels(row).size
  for segment in row.segments {
    if segment is :resumes(label) { longest = max(longest, "{label}".size) }
  }

  longest
}

fn x_of(lane: Int) -> Int { margin + lane * lane_width }

fn paint(color: Size) -> Str {
  if color == main_color { "#222222" } else { palette[color % palette.size] }
}

// From the level of the dot to the bottom edge, where it ends pointing straight down.
fn curve(from: Int, to: Int) -> Text { "C{from} {bottom * 2 / 3} {to} {bottom / 3} {to} {bottom}" }

fn line(path: Str, color: Size) -> Html {
  "<path d='{path}' fill='none' stroke='{paint(color)}' stroke-width='2'/>"
}

// An arrow that slants down to the left or the right.
fn arrow(from_x: Int, from_y: Int, x: Int, y: Int, color: Size) -> Html {
  barb = 6 * (from_x - x).sign()
  line("M{from_x} {from_y} L{x} {y} M{x + barb} {y} H{x} V{y - 6}", color)
}

fn tag(labels: Str, x: Int, y: Int, anchor: Str) -> Html {
  "<text x='{x}' y='{y}' font-size='10' text-anchor='{anchor}'>{labels}</text>"
}
