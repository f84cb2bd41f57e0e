// Reads the SVG that the program writes, so that tests can look at what's really drawn. It panics
// at anything that it doesn't know, so that nothing new goes unmeasured.
import math { tau }
import vectors { vec2 }
import ./measuring { depth_in }
import ./shape { Point, Shape }

// `text` is all the text inside the element, including its children's. Only an apostrophe is
// unescaped.
pub data Element { name: Text, attributes: Map<Text, Text>, children: List<Element>, text: Text }

fn element_of(tag: Str) -> Element {
  (name, rest) = tag.cut(' ')
  var attributes = Map<Text, Text>()
  for pair in (rest else "").split('"').list().chunks(2) {
    if pair is [key, value] { attributes[key.trim().trim_suffix("=")] = value }
  }

  Element { name, attributes, children: [], text: "" }
}

// Returns an element with no name, whose children are those at the top level.
pub fn read_svg(svg: Str) -> Element {
  var open: List<Element> = [element_of("")]
  for piece in svg.split('<').list()[1..] {
    (tag, some(text)) = piece.cut('>') else panic("a tag is closed")
    if tag.starts_with("!--") { continue }
    if not tag.starts_with("/") { open.push(element_of(tag.trim_suffix("/"))) }
    if tag.starts_with("/") or tag.ends_with("/") {
      finished = open.pop() else panic("only an open element ends")
      edit parent = open[open.size - 1]
      parent.text.add(finished.text)
      parent.children.push(finished)
    }

    open[open.size - 1].text.add(text.trim_chars("\n").replace("&#39;", "'"))
  }

  if open.size != 1 { panic("every element ends") }
  open.remove(0)
}

// Returns the names of the houses that some SVG draws, in order.
pub fn titles_in(svg: Str) -> List<Text> {
  svg.split_text("<g><title>").list()[1..].map(rest => "{rest.cut('<').0}")
}

pub fn Element.get(self, attribute: Str) -> Text { @attributes.get(attribute) else "" }

fn number_in(text: Str) -> F64 { text.to_float() else panic("expected a number") }

// An attribute that's left out is 0.
pub fn Element.number(self, attribute: Str) -> F64 {
  number_in(@attributes.get(attribute) else "0")
}

// Returns the elements below this one that have a name, in order, but none inside another of them.
pub fn Element.find_all(self, name: Str) -> List<Element> {
  @children.flat_map(child => if child.name == name { [child] } else { child.find_all(name) })
}

fn Element.find_id(self, id: Str) -> Element? {
  if @get("id") == id { return self }
  for child in @children {
    if child.find_id(id) is some(found) { return found }
  }

  none
}

fn numbers_in(text: Str) -> List<F64> {
  text.replace("-", " -").words().map(word => number_in(word))
}

fn turned(angle: F64) -> Point { vec2(angle.cos(), angle.sin()) }

// Returns where the element's transform puts a point.
pub fn Element.transformed(self, point: Point) -> Point {
  var moved = point
  for call in @get("transform").split(')').list().reversed() {
    (name, some(arguments)) = call.trim().cut('(') else continue
    moved = match (name, numbers_in(arguments)) {
      ("translate", [x, y]) => moved + vec2(x, y)
      ("scale", [x, y]) => vec2(moved.x * x, moved.y * y)
      ("scale", [factor]) => moved.scale(factor)
      ("rotate", [degrees]) =>
        turned(moved.y.atan2(moved.x) + degrees.to_radians()).scale(moved.length())
      else => panic("an unknown transform")
    }
  }

  moved
}

const curve_steps = 32

fn fractions() -> List<F64> {
  List.filled_by(curve_steps, step => F64(step + 1) / F64(curve_steps))
}

fn on_bezier(controls: [Point], t: F64) -> Point {
  if controls.size == 1 { return controls[0] }
  on_bezier(List.filled_by(controls.size - 1, at => controls[at].mix(controls[at + 1], t)), t)
}

// A radius that's too short to reach grows until it does, as in a browser.
fn arc(from: Point, to: Point, radius: F64, is_large: Bool, is_clockwise: Bool) -> List<Point> {
  half = (to - from).scale(0.5)
  rise = max(radius * radius / half.dot(half) - 1.0, 0.0).sqrt()
  center =
    from + half + vec2(-half.y, half.x).scale(if is_large == is_clockwise { -rise } else { rise })
  (first, last) = (from - center, to - center)
  turn = first.cross(last).atan2(first.dot(last))
  clockwise_turn = if turn < 0.0 { turn + tau } else { turn }
  sweep = if is_clockwise { clockwise_turn } else { clockwise_turn - tau }
  fractions().map(t => center + turned(first.y.atan2(first.x) + sweep * t).scale(first.length()))
}

table argument_count(command: Char) -> Int {
  'h' or 'v' => 1
  'q'        => 4
  'c'        => 6
  'a'        => 7
  else       => 2
}

// Returns the points that one command draws, apart from the one that it starts at.
fn segment(command: Char, numbers: [F64], pen: Point) -> List<Point> {
  origin = if command is 'a'..='z' { pen } else { vec2(0.0, 0.0) }
  match (command.lower_ascii(), numbers) {
    ('m' | 'l', [x, y]) => [origin + vec2(x, y)]
    ('h', [x]) => [vec2(origin.x + x, pen.y)]
    ('v', [y]) => [vec2(pen.x, origin.y + y)]
    ('q' | 'c', _) => {
      controls = [pen] + numbers.chunks(2).map(pair => origin + vec2(pair[0], pair[1]))
      fractions().map(t => on_bezier(controls, t))
    }
    ('a', [radius, other_radius, _, large, sweep, x, y]) if radius == other_radius =>
      arc(pen, origin + vec2(x, y), radius, large == 1.0, sweep == 1.0)
    else => panic("an unknown path command")
  }
}

// Returns the corners of each part of a path, with many points along its curves.
pub fn outlines_in(path: Str) -> List<List<Point>> {
  spaced = path.char_list().map(c => if c is 'A'..='Z' | 'a'..='z' { "\n{c}" } else { "{c}" })
  var outlines = List<List<Point>>(), pen = vec2(0.0, 0.0)
  for step in spaced.join("").split('\n').list()[1..] {
    command = Char(step[0])
    if command is 'M' | 'm' { outlines.push([]) }
    edit outline = outlines[outlines.size - 1]
    if command is 'Z' | 'z' { pen = outline[0] }
    for numbers in numbers_in(step[1..]).chunks(argument_count(command.lower_ascii())) {
      outline.append(segment(command, numbers, pen))
      pen = outline[outline.size - 1]
    }
  }

  outlines
}

pub fn Element.shapes(self) -> List<Shape> {
  outlines_in(@get("d")).map(corners => Shape { corners })
}

// Returns the paint that these paths leave at a point.
pub fn paint_at(paths: [Element], point: Point) -> Text? {
  paths.last_where(path => path.shapes().any(piece => depth_in(piece, point) > 0.0))?.get("fill")
}

// Returns points all around what an element draws. `pictures` holds what a `use` can refer to.
pub fn Element.outline(self, pictures: Element) -> List<Point> {
  corner = vec2(@number("x"), @number("y"))
  size = vec2(@number("width"), @number("height"))
  points: List<Point> = match @name {
    "g" => @children.flat_map(child => child.outline(pictures))
    "path" => outlines_in(@get("d")).flat_map(outline => outline)
    "rect" => [corner, corner + vec2(size.x, 0.0), corner + size, corner + vec2(0.0, size.y)]
    "circle" =>
      fractions().map(t => vec2(@number("cx"), @number("cy")) + turned(t * tau).scale(@number("r")))
    "use" => {
      picture = pictures.find_id(@get("href").trim_prefix("#")) else panic("the picture exists")
      picture.outline(pictures).map(point => point + corner)
    }
    else => panic("an unknown element")
  }

  points.map(point => @transformed(point))
}
