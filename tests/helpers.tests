import branch_lanes { DrawnRow, Gutter, Row, Segment }

// Reads rows such as "a>b,c b c".
pub fn rows_of(text: Str) -> List<Row<Text>> {
  text.words().map(word => {
    (id, targets) = word.cut('>')
    Row<Text>(id, if targets is some(list) { list.split(',').map(name => copy name) } else { [] })
  })
}

// Describes each row in a line. The dot in lane 1 is "*1", a line that arrives at it is ">*", a
// link from it to lane 2 is "*>2", and a line that passes from lane 2 to lane 1 is "2>1".
pub fn sketch(text: Str) -> List<Text> {
  var gutter = Gutter<Text>.new()
  rows_of(text).map(row => {
    drawn = gutter.add(row)
    (["*{drawn.dot}"] + drawn.segments.map(describe)).join(" ")
  })
}

fn describe(segment: Segment) -> Text {
  match segment {
    :arrives(_) => ">*"
    :passes(from, to, _) => "{from}>{to}"
    :leaves(_, to, _) => "*>{to}"
  }
}
