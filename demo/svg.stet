// Turns drawn rows into an SVG picture. Copy it as a start for a renderer of your own.
//
// A row is painted in bands. From the top, they hold the lines that are cut, the taps, the dot with
// its stubs, and the curves. So a label can only meet a line that's going straight down.

import branch_lanes { DrawnRow, Segment, main_color }
import markup

const lane_width = 48  // An arrow and a label of four digits fit between two lanes.
const row_height = 60
const margin = 40
const min_label_margin = 4
const caption_gap = 8
const caption_width = 190
const dot_radius = 5
const tap_corner = 6
const digit_width = 7
const label_height = 12
const palette: List<Text> = ["#d1495b", "#00798c", "#e08e0b", "#6a4c93", "#3f8f29", "#b5179e"]

// Every row is drawn about its own dot, so these are heights relative to that.
const top = -row_height / 2
const cut_label_level = top + 8
const raised_tap_level = -8
const curve_top = label_height / 2 + 1
const bottom = row_height / 2

// A label is this far from its arrow's head or tail. The offsets below follow from these gaps, so
// an arrow can change its size and stay clear of its label.
const head_gap = 3
const tail_gap = 2

// A line that's cut ends in an arrow that slants this far across and down. Its label is to the
// right.
const slant = 10
const slanted_head_size = 6
const cut_label_offset = slant + head_gap

// These offsets are from the dot's center. On its left, an arrow leads from the labels that arrive
// to just short of the dot. On its right, one leads to the labels of the links that are cut.
const arriving_arrow_length = 8
const arriving_head_offset = dot_radius + 2
const arriving_tail_offset = arriving_head_offset + arriving_arrow_length
const dot_label_offset = arriving_tail_offset + tail_gap
const leaving_head_offset = dot_label_offset - head_gap
const level_head_size = 4

// One or more labels, which start or end at `x` and are centered on `level`.
data Tag { text: Text, x: Int, level: Int, ends_at_x: Bool = false }

fn Tag.width(self) -> Int { digit_width * @text.size }

fn Tag.left(self) -> Int {
  if @ends_at_x { @x - @width() } else { @x }
}

fn Tag.right(self) -> Int { @left() + @width() }

// Where things go. `indent` moves every row to the right, and `width` includes it.
data Measures { indent: Int, width: Int, rows: List<RowMeasures> }
data RowMeasures { tags: List<Tag>, tap_level: Int, caption_x: Int }

pub fn picture(rows: [DrawnRow<Text>], captions: [Text]) -> Html {
  require rows.size == captions.size

  measures = measure(rows)
  var groups = List<Html>()
  for index, row in rows {
    groups.push("""
      <g transform="translate({measures.indent} {index * row_height + bottom})">
      {paint_row(row, captions[index], measures.rows[index])}
      </g>
      """)
  }

  """
    <svg xmlns="http://www.w3.org/2000/svg" width="{measures.width}" height="{rows.size * row_height}" font-family="sans-serif">
    <rect width="100%" height="100%" fill="white"/>
    {groups}
    </svg>
    """
}

fn measure(rows: [DrawnRow<Text>]) -> Measures {
  gutter_end = x_of(rows.map(row => row.width).max() else 0)
  measured = rows.map(row => measure_row(row, gutter_end))

  // Labels that don't fit in the margin move everything over.
  leftmost = measured.flat_map(row => row.tags.map(tag => tag.left())).min() else margin
  indent = max(0, min_label_margin - leftmost)
  last_caption_x = measured.map(row => row.caption_x).max() else (gutter_end + caption_gap)
  Measures { indent, width: indent + last_caption_x + caption_width, rows: measured }
}

fn measure_row(row: DrawnRow<Text>, gutter_end: Int) -> RowMeasures {
  tags = tags_of(row)

  // Taps go over the labels beside the dot, and labels that reach past the gutter move the caption.
  tap_level = if tags.any(tag => tag.level == 0) { raised_tap_level } else { 0 }
  caption_x = max(gutter_end, tags.map(tag => tag.right()).max() else 0) + caption_gap
  RowMeasures { tags, tap_level, caption_x }
}

fn paint_row(row: DrawnRow<Text>, caption: Str, measures: RowMeasures) -> Html {
  """
    {row.segments.map(segment => shape(segment, row, measures.tap_level))}{dot_arrows(row)}
    <circle cx="{x_of(row.dot)}" cy="0" r="{dot_radius}" fill="{hex_color(row.color)}"/>{measures.tags.map(write)}
    <text x="{measures.caption_x}" y="5" font-size="14">{caption}</text>
    """
}

// Stubs slant out of their lane, so that they don't seem to point at whatever takes it next.
fn shape(segment: Segment<Text>, row: DrawnRow<Text>, tap_level: Int) -> Html {
  dot = x_of(row.dot)
  match segment {
    :arrives(color) => line("M{dot} {top} V0", color)
    :passes(from, to, color) => line("M{x_of(from)} {top} {curve(x_of(from), x_of(to))}", color)
    :leaves(_, to, color) | :opens_trunk(_, to, color) =>
      line("M{dot} 0 {curve(dot, x_of(to))}", color)
    :taps(from, color) => tap(x_of(from), dot, tap_level, color)
    :cut_line(from, _, _, color) | :cut_trunk(from, _, _, color) => slanted_arrow(x_of(from), color)
    :cut_link(_, _, _) | :cut_trunk_links(_, _, _) | :resumes(_) => ""  // See `dot_arrows`.
  }
}

// The stubs that arrive share an arrow from the left, and the cut links share one to the right.
fn dot_arrows(row: DrawnRow<Text>) -> Html {
  dot = x_of(row.dot)
  var arrows = List<Html>()
  if not arriving_labels(row).is_empty() {
    arrows.push(level_arrow(dot - arriving_tail_offset, dot - arriving_head_offset, row.color))
  }

  if not cut_link_labels(row).is_empty() {
    arrows.push(level_arrow(dot, dot + leaving_head_offset, row.color))
  }

  "{arrows}"
}

fn tags_of(row: DrawnRow<Text>) -> List<Tag> {
  dot = x_of(row.dot)
  var tags: List<Tag> = [
    Tag { text: arriving_labels(row), x: dot - dot_label_offset, level: 0, ends_at_x: true },
    Tag { text: cut_link_labels(row), x: dot + dot_label_offset, level: 0 },
  ]

  tags.retain(tag => not tag.text.is_empty())
  for segment in row.segments {
    if segment is :cut_line(from, label, _, _) | :cut_trunk(from, label, _, _) {
      tags.push(Tag { text: "{label}", x: x_of(from) + cut_label_offset, level: cut_label_level })
    }
  }

  tags
}

fn cut_link_labels(row: DrawnRow<Text>) -> Text {
  labels = row.segments.filter_map(segment => {
    if segment is :cut_link(_, label, _) | :cut_trunk_links(_, label, _) { "{label}" } else { none }
  })

  labels.join(",")
}

fn arriving_labels(row: DrawnRow<Text>) -> Text {
  row.segments
    .filter_map(segment => if segment is :resumes(label) { "{label}" } else { none })
    .join(",")
}

fn x_of(lane: Int) -> Int { margin + lane * lane_width }

fn hex_color(color: Size) -> Str {
  if color == main_color { "#222222" } else { palette[color % palette.size] }
}

// Straight down past the dot's labels, and over to the bottom edge, where it ends pointing down.
fn curve(from: Int, to: Int) -> Text {
  middle = (curve_top + bottom) / 2
  "V{curve_top} C{from} {middle} {to} {middle} {to} {bottom}"
}

fn line(path: Str, color: Size) -> Html {
  "<path d='{path}' fill='none' stroke='{hex_color(color)}' stroke-width='2'/>"
}

// Down from the top edge, across at `level`, and into the dot.
fn tap(from: Int, dot: Int, level: Int, color: Size) -> Html {
  step = tap_corner * (dot - from).sign()
  corner = "V{level - tap_corner} Q{from} {level} {from + step} {level}"
  line("M{from} {top} {corner} H{dot - step} L{dot} 0", color)
}

// From the top edge, down to the right.
fn slanted_arrow(from: Int, color: Size) -> Html {
  (x, y) = (from + slant, top + slant)
  line("M{from} {top} L{x} {y} M{x - slanted_head_size} {y} H{x} V{y - slanted_head_size}", color)
}

// At the dot's level, to the right.
fn level_arrow(from: Int, to: Int, color: Size) -> Html {
  back = to - level_head_size
  line("M{from} 0 H{to} M{back} {-level_head_size} L{to} 0 L{back} {level_head_size}", color)
}

// A white backing hides the lines that pass behind, so this has to be painted after them.
fn write(tag: Tag) -> Html {
  (left, y) = (tag.left() - 1, tag.level - label_height / 2)
  anchor = if tag.ends_at_x { "end" } else { "start" }
  backing: Html =
    "<rect x='{left}' y='{y}' width='{tag.width() + 2}' height='{label_height}' fill='white'/>"
  "{backing}<text x='{tag.x}' y='{tag.level + 4}' font-size='10' text-anchor='{anchor}'>{tag.text}</text>"
}
