import branch_lanes { DrawnRow, Gutter, LabelLimit, LaneLimit, Link, Row, Segment, draw }
import json

// Reads rows such as "a>b,c! b c". Each ! after a target adds one to the link's importance. A
// row with = in place of > shares a trunk.
pub fn rows_of(text: Str) -> List<Row<Text>> {
  text.words().map(word => {
    shares_trunk = word.has('=')
    (id, targets) = if shares_trunk { word.cut('=') } else { word.cut('>') }
    links: List<Link<Text>> = if targets is some(list) { list.split(',').map(link_of) } else { [] }
    Row<Text> { id, links, shares_trunk }
  })
}

fn link_of(text: Str) -> Link<Text> {
  Link { target: text.replace("!", ""), importance: text.count("!") }
}

// The state that these rows leave.
pub fn gutter_after(
  text: Str,
  max_lanes: LaneLimit,
  main: Text? = none,
  restart_labels_after: LabelLimit? = none,
) -> Gutter<Text> {
  var gutter = Gutter<Text>.new(max_lanes, main, restart_labels_after)
  _ = gutter.add_page(rows_of(text))
  gutter
}

pub fn load(saved: Str) -> Gutter<Text> { json.decode<Gutter<Text>>(saved) }

// Draws these rows, which may leave links open.
pub fn drawing_of(text: Str, max_lanes: LaneLimit, main: Text? = none) -> List<DrawnRow<Text>> {
  var gutter = Gutter<Text>.new(max_lanes, main)
  gutter.add_page(rows_of(text))
}

// Describes each row in a line. The dot in lane 1 is "*1", a line that arrives at it is ">*", a
// link from it to lane 2 is "*>2", and a line that passes from lane 2 to lane 1 is "2>1". A stub
// has its label in parentheses in place of a lane. A tap from lane 1 is "1>*", and a trunk starts
// with "*=" in place of "*>". Its stub has its targets after the label, as in "0=(1:b,c)".
pub fn sketch(text: Str, max_lanes: LaneLimit = 9, main: Text? = none) -> List<Text> {
  sketch_page(drawing_of(text, max_lanes, main))
}

// Like `sketch`, for rows that are already drawn.
pub fn sketch_page(page: [DrawnRow<Text>], in_color: Bool = false) -> List<Text> {
  page.map(row => words_of(row, in_color).join(" "))
}

// Like `sketch`, but the dot and each segment that has a color end with it, as in "2>1#3".
pub fn color_sketch(text: Str, max_lanes: LaneLimit = 9, main: Text? = none) -> List<Text> {
  sketch_page(drawing_of(text, max_lanes, main), in_color: true)
}

// Like `sketch`, but of a whole list, and with just the rows that have stubs, each as its id and
// those stubs. Labels start over `after` that number.
pub fn stub_sketch(
  text: Str,
  after: LabelLimit?,
  max_lanes: LaneLimit = 1,
  main: Text? = none,
) -> List<Text> {
  rows = rows_of(text)
  var lines = List<Text>()
  for index, drawn in draw(rows, max_lanes, main, restart_labels_after: after) {
    stubs = words_of(drawn).filter(word => word.has('('))
    if not stubs.is_empty() { lines.push("{rows[index].id} {stubs.join(" ")}") }
  }

  lines
}

// A word for the dot and one for each segment, in `sketch`'s notation.
fn words_of(row: DrawnRow<Text>, in_color: Bool = false) -> List<Text> {
  dot = if in_color { "*{row.dot}#{row.color}" } else { "*{row.dot}" }
  [dot] + row.segments.map(segment => {
    word = word_of(segment)
    if in_color and color_of(segment) is some(color) { "{word}#{color}" } else { word }
  })
}

fn word_of(segment: Segment<Text>) -> Text {
  match segment {
    :arrives(_) => ">*"
    :passes(from, to, _) => "{from}>{to}"
    :leaves(_, to, _) => "*>{to}"
    :cut_line(from, label, _, _) => "{from}>({label})"
    :cut_link(_, label, _) => "*>({label})"
    :resumes(label) => "({label})>*"
    :taps(from, _) => "{from}>*"
    :opens_trunk(_, to, _) => "*={to}"
    :cut_trunk(from, label, targets, _) => "{from}=({label}:{targets.join(",")})"
    :cut_trunk_links(_, label, targets) => "*=({label}:{targets.join(",")})"
  }
}

fn color_of(segment: Segment<Text>) -> Size? {
  match segment {
    :arrives(color) | :passes(_, _, color) | :leaves(_, _, color) | :taps(_, color) => color
    :cut_line(_, _, _, color) | :opens_trunk(_, _, color) | :cut_trunk(_, _, _, color) => color
    :cut_link(_, _, _) | :resumes(_) | :cut_trunk_links(_, _, _) => none
  }
}
