import branch_lanes { Gutter, LaneLimit, Link, Row, Segment }

// Reads rows such as "a>b,c! b c". Each ! after a target adds one to the link's importance. A
// row with = in place of > shares a trunk.
pub fn rows_of(text: Str) -> List<Row<Text>> {
  text.words().map(word => {
    shares_trunk = word.has('=')
    (id, targets) = if shares_trunk { word.cut('=') } else { word.cut('>') }
    links: List<Link<Text>> = if targets is some(list) { list.split(',').map(link_of) } else { [] }
    Row<Text> { id, links, shares_trunk }
  })
}

fn link_of(text: Str) -> Link<Text> {
  Link { target: text.replace("!", ""), importance: text.count("!") }
}

// Describes each row in a line. The dot in lane 1 is "*1", a line that arrives at it is ">*", a
// link from it to lane 2 is "*>2", and a line that passes from lane 2 to lane 1 is "2>1". A stub
// has its label in parentheses in place of a lane. A tap from lane 1 is "1>*", and a trunk starts
// with "*=" in place of "*>". Its stub has its targets after the label, as in "0=(1:b,c)".
pub fn sketch(text: Str, max_lanes: LaneLimit = 9, main: Text? = none) -> List<Text> {
  var gutter = Gutter<Text>.new(max_lanes, main)
  rows_of(text).map(row => {
    drawn = gutter.add(row)
    (["*{drawn.dot}"] + drawn.segments.map(describe)).join(" ")
  })
}

pub fn describe(segment: Segment<Text>) -> Text {
  match segment {
    :arrives(_) => ">*"
    :passes(from, to, _) => "{from}>{to}"
    :leaves(_, to, _) => "*>{to}"
    :cut_line(from, label, _, _) => "{from}>({label})"
    :cut_link(_, label, _) => "*>({label})"
    :resumes(label) => "({label})>*"
    :taps(from, _) => "{from}>*"
    :opens_trunk(_, to, _) => "*={to}"
    :cut_trunk(from, label, targets, _) => "{from}=({label}:{targets.join(",")})"
    :cut_trunk_links(_, label, targets) => "*=({label}:{targets.join(",")})"
  }
}

// Like `sketch`, but the dot and each segment that has a color end with it, as in "2>1#3".
pub fn color_sketch(text: Str, max_lanes: LaneLimit = 9, main: Text? = none) -> List<Text> {
  var gutter = Gutter<Text>.new(max_lanes, main)
  gutter.add_page(rows_of(text)).map(drawn => {
    (["*{drawn.dot}#{drawn.color}"] + drawn.segments.map(describe_in_color)).join(" ")
  })
}

fn describe_in_color(segment: Segment<Text>) -> Text {
  match segment {
    :arrives(color) | :passes(_, _, color) | :leaves(_, _, color) | :cut_line(_, _, _, color) =>
      "{describe(segment)}#{color}"
    :taps(_, color) | :opens_trunk(_, _, color) | :cut_trunk(_, _, _, color) =>
      "{describe(segment)}#{color}"
    :cut_link(_, _, _) | :resumes(_) | :cut_trunk_links(_, _, _) => describe(segment)
  }
}
