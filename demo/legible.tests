// Reads a picture's SVG back, and checks that nothing gets in the way of its labels.

data Point { x: F64, y: F64 }
data Area { left: F64, right: F64, top: F64, bottom: F64 }

// An arrow is a path with a second stroke, for its head.
type Mark =
  | line(List<Point>)
  | arrow(List<Point>)
  | dot(Area)
  | backing(Area)
  | label(Area)
  | caption(Area)

// A digit is this wide in DejaVu Sans, which is among the widest of the usual fonts.
const character_width = 6.4
const longest_hidden_stretch = 12.0

// The SVG of each of a picture's rows, which starts with how far the row is moved to the right.
pub fn row_groups(svg: Str) -> List<Str> { copy svg.split_text("translate(").list()[1..] }

pub fn expect_clear_labels(svg: Str) {
  header = svg.cut('>').0
  groups = row_groups(svg)
  rows = groups.map(group => group.split('<').filter_map(mark_of))
  for marks in rows {
    for at, mark in marks {
      if mark is :label(area) { expect_clear(area, at, marks) }
    }
  }

  for index, marks in rows {
    left = -number(groups[index].cut(' ').0)
    bottom = attribute(header, "height") / F64(2 * rows.size)
    expect_inside(
      Area { left, right: left + attribute(header, "width"), top: -bottom, bottom },
      marks,
    )
  }
}

// Labels are in the picture, and no row's marks can touch another row's labels.
fn expect_inside(row: Area, marks: [Mark]) {
  for at, mark in marks {
    match mark {
      :line(points) | :arrow(points) => expect points.all(point => row.grown(0.001).has(point))
      :label(area) => expect row.encloses(area.grown(1.0))
      :backing(area) =>
        expect row.encloses(area.grown(1.0)) and marks.get(at + 1) is some(:label(_))
      :dot(_) | :caption(_) => {}
    }
  }
}

// Only a line may meet the label at index `at`, by passing straight down behind its backing.
fn expect_clear(text: Area, at: Size, marks: [Mark]) {
  backing: Area? = if marks.get(at - 1) is some(:backing(area)) { area } else { none }
  area = backing else text
  expect area.encloses(text)
  for index, mark in marks {
    if index == at or (index == at - 1 and backing is not none) { continue }
    match mark {
      :line(points) => {
        hidden = points.filter(point => area.grown(1.0).has(point))
        first = hidden.first() else continue
        expect backing is not none and index < at
        expect hidden.all(point => (point.x - first.x).abs() < 0.5)
        expect area.bottom - area.top <= longest_hidden_stretch
      }
      :arrow(points) => expect not points.any(point => area.grown(1.0).has(point))
      :dot(other) | :backing(other) | :label(other) | :caption(other) =>
        expect not area.overlaps(other)
    }
  }
}

// `element` is what follows a <, up to the next one.
fn mark_of(element: Str) -> Mark? {
  match element.cut(' ').0 {
    "path" => {
      path = attribute_text(element, "d")
      if path.count("M") > 1 { :arrow(points_of(path)) } else { :line(points_of(path)) }
    }
    "circle" => {
      (x, y) = (attribute(element, "cx"), attribute(element, "cy"))
      :dot(Area { left: x, right: x, top: y, bottom: y }.grown(attribute(element, "r")))
    }
    "rect" => {
      expect attribute_text(element, "fill") == "white"
      (left, top) = (attribute(element, "x"), attribute(element, "y"))
      (width, height) = (attribute(element, "width"), attribute(element, "height"))
      :backing(Area { left, right: left + width, top, bottom: top + height })
    }
    "text" => text_of(element)
    else => none
  }
}

// Only a label has an anchor. A caption may be of any length.
fn text_of(element: Str) -> Mark {
  (x, y) = (attribute(element, "x"), attribute(element, "y"))
  if not element.contains("text-anchor") {
    return :caption(Area { left: x, right: F64.infinity(), top: y - 14.0, bottom: y + 4.0 })
  }

  expect attribute(element, "font-size") == 10.0
  width = character_width * F64((element.cut('>').1 else "").size)
  left = if attribute_text(element, "text-anchor") == "end" { x - width } else { x }
  :label(Area { left, right: left + width, top: y - 8.0, bottom: y + 2.0 })
}

fn attribute_text(element: Str, name: Str) -> Str {
  quoted = element.cut_text(" {name}=").1 else panic("no {name} in {element}")
  quoted[1..].cut(if quoted.starts_with("'") { '\'' } else { '"' }).0
}

fn attribute(element: Str, name: Str) -> F64 { number(attribute_text(element, name)) }
fn number(text: Str) -> F64 { text.to_float() else panic("not a number: {text}") }

// Points along a path, which are close enough together that no label fits between them.
fn points_of(path: Str) -> List<Point> {
  var spaced = copy path
  for command in ["M", "L", "H", "V", "Q", "C"] { spaced = spaced.replace(command, ";{command}") }

  var points = List<Point>(), pen = Point { x: 0.0, y: 0.0 }
  for step in spaced.split(';').list()[1..] {
    numbers = step[1..].words().map(number)
    controls: List<Point> = match step[0] {
      'H' => [Point { ..pen, x: numbers[0] }]
      'V' => [Point { ..pen, y: numbers[0] }]
      else => numbers.chunks(2).map(pair => Point { x: pair[0], y: pair[1] })
    }

    end = controls[controls.size - 1]
    if step[0] != 'M' {
      count = 1 + (((end.x - pen.x).abs() + (end.y - pen.y).abs()) / 2.0).to_int_clamped(0, 9999)
      for at in 0..=count { points.push(along([pen] + controls, F64(at) / F64(count))) }
    }

    pen = end
  }

  points
}

// A point on a Bézier curve, which is a straight line if it has two controls.
fn along(take controls: List<Point>, share: F64) -> Point {
  for size in reverse 1..controls.size {
    for at in 0..size {
      (a, b) = (controls[at], controls[at + 1])
      controls[at] = Point { x: a.x + (b.x - a.x) * share, y: a.y + (b.y - a.y) * share }
    }
  }

  controls[0]
}

// A stroke reaches 1 to each side of its path.
fn Area.grown(self, edge: F64) -> Area {
  Area { left: @left - edge, right: @right + edge, top: @top - edge, bottom: @bottom + edge }
}

fn Area.has(self, point: Point) -> Bool { @left < point.x < @right and @top < point.y < @bottom }

fn Area.encloses(self, other: Area) -> Bool {
  @left <= other.left and other.right <= @right and @top <= other.top and other.bottom <= @bottom
}

fn Area.overlaps(self, other: Area) -> Bool {
  @left < other.right and other.left < @right and @top < other.bottom and other.top < @bottom
}
