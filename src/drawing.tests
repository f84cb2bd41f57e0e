import vectors { vec2 }
import ./blazon { Count, Ordinary, Pattern }
import ./family_file
import ./marshalling { Part, Width, bearing_afterward }
import ./measuring { is_mark_width }
import ./sample_families { cadet_line, cousins, heiress_line, person_called, younger_sons }
import ./sample_trees { dynasty }
import ./svg_reading { Element, outlines_in, paint_at, read_svg, titles_in }
import ./tree_writing { text_of }

fn drawn(text: Str, name: Str) -> Text {
  var herald = Herald(family_file.parse(text), 180)
  bearing = bearing_afterward(edit herald, person_called(herald.realm, name), :whole)
  draw_shield(herald, [bearing]).xml()
}

test "every emblem has a picture" {
  expect emblem_pictures.text().count(" id=\"{each(Emblem.all).name}\"") == 1
}

test "an emblem's picture fills the ellipse that it's given, and stays inside it" {
  emblem = each(Emblem.all)
  (radius, stretch) = each((6.5, 1.0), (20.0, 1.35), (450.0, 1.15))
  spot = Spot { center: vec2(30.0, 70.0), radius, stretch }
  picture = read_svg(draw_picture(emblem, spot, :gold).xml()).children[0]
  reaches = picture.outline(read_svg(emblem_pictures.xml()))
    .map(point => { vec2(point.x - 30.0, (point.y - 70.0) / stretch).length() })

  expect reaches.all(reach => reach <= radius) and reaches.any(reach => reach > 0.85 * radius)

  // Half of the line around it is outside the picture, in the margin that the layout leaves.
  scale = (picture.transformed(vec2(1.0, 0.0)) - picture.transformed(vec2(0.0, 0.0))).length()
  expect 0.0 < picture.number("stroke-width") * scale / 2.0 < 0.1 * radius
}

test "no picture has a line width of its own, which that margin wouldn't allow for" {
  expect not emblem_pictures.xml().contains("stroke")
    and not emblem_pictures.xml().contains("style")
}

test "the tests' reader follows curves and arcs" {
  (path, lowest) = each(
    ("M0 0C0 40 10 40 10 0", 30.0),
    ("M0 5q5 20 10 0", 15.0),
    ("M-3 0A5 5 0 0 0 3 0", 1.0),
    ("M-3 0A5 5 0 1 0 3 0", 9.0),
    ("M3 0A5 5 0 1 1-3 0", 9.0),
    ("M-3 0A1 1 0 0 0 3 0", 3.0),
    ("M0 0V2h3l1 2 1 3Z", 7.0),
  )
  expect outlines_in(path)[0].map(point => point.y.round_to(2)).max_by(y => y) == lowest
}

test "each quarter is drawn in its own tinctures, with its own emblems" {
  svg = drawn(cousins, "Hugh")
  expect titles_in(svg) == ["Varr", "Thorne", "Mor"]
  panels = svg.split_text("<title>").list()
  expect panels[1].count("#lion") == 1 and panels[1].contains(Tincture.azure.paint)
  expect panels[2].count("#rose") == 3 and panels[2].count(Tincture.gules.paint) == 3
  expect panels[3].count("<use") == 0 and panels[3].contains(Tincture.vert.paint)
}

fn is_drawn_at(drawn: shape.Point, wanted: shape.Point, tolerance: F64) -> Bool {
  (drawn - wanted).length() <= tolerance
}

test "every corner and every emblem is drawn where the design has it" (
  seed: u64,
  width: Width,
  part: Part,
) {
  var herald = Herald(family_file.parse(text_of(dynasty(seed, 20))), width)
  bearing = bearing_afterward(edit herald, herald.realm.people.size - 1, part)
  groups = read_svg(draw_shield(herald, [bearing]).xml()).find_all("g")
  expect groups.size == bearing.panels.size
  for at, panel in bearing.panels {
    paths = groups[at].find_all("path")
    expect paths.size == panel.design.layers.size
    for index, layer in panel.design.layers {
      wanted = layer.shapes.filter(piece => not piece.is_empty())
      pieces = paths[index].shapes()
      expect pieces.map(piece => piece.corners.size) == wanted.map(piece => piece.corners.size)
      corners = pieces.flat_map(piece => piece.corners)
      for step, corner in wanted.flat_map(piece => piece.corners) {
        expect is_drawn_at(corners[step], corner, 0.01)
      }
    }

    // A picture is 50 units in radius, and its scale is rounded to three places.
    pictures = groups[at].find_all("use")
    expect pictures.size == panel.design.spots.size
    for index, spot in panel.design.spots {
      corner = spot.center + vec2(spot.radius, spot.radius * spot.stretch)
      expect is_drawn_at(pictures[index].transformed(vec2(0.0, 0.0)), spot.center, 0.01)
      expect is_drawn_at(pictures[index].transformed(vec2(50.0, 50.0)), corner, 0.05)
    }
  }
}

test "marks are drawn as pictures, as a number after the ninth, and as a count when crowded" {
  expect not drawn(cousins, "Edric").contains("<circle")
  expect drawn(cousins, "Tam").count("#crescent") == 1

  large_family = cousins + List.filled_by(9, child => "\n  son S{child + 2}").join("")
  expect drawn(large_family, "S8").contains("#moline")
  expect drawn(large_family, "S10").contains(">10</text>")

  cadets = cadet_line(5)
  expect drawn(cadets, "Lord 3").count("#crescent") == 3
    and not drawn(cadets, "Lord 3").contains("<text")
  expect drawn(cadets, "Lord 5").count("#crescent") == 2
    and drawn(cadets, "Lord 5").contains(">+3</text>")
}

// Each of these houses has one emblem, which no mark should touch or push out.
fn expect_marked_clearly(houses: Int, marks: Int, width: Width, part: Part) {
  text = heiress_line(houses) + younger_sons(houses - 1, marks)
  var herald = Herald(family_file.parse(text), width)
  bearing = bearing_afterward(edit herald, herald.realm.people.size - 1, part)
  shield = read_svg(draw_shield(herald, [bearing]).xml())
  pictures = read_svg(emblem_pictures.xml())
  emblems = shield.find_all("g").flat_map(panel => panel.find_all("use"))
  expect emblems.size == bearing.panels.size
  points = emblems.flat_map(emblem => emblem.outline(pictures))

  disks = shield.find_all("circle")
  expect disks.size == min(marks, 3)
  edge = bearing.area.span(shape.across)
  for disk in disks {
    (center, radius) = (vec2(disk.number("cx"), disk.number("cy")), disk.number("r"))
    expect is_mark_width(
      2.0 * radius,
      F64(width),
      part is not :whole,
      bearing.quartering.shown.size,
    )
    expect edge.low < center.x - radius and center.x + radius < edge.high
    expect points.all(point => (point - center).length() > radius + 0.5)
  }
}

type Houses = Int where 1 <= it <= 20
type Marks = Int where 1 <= it <= 4

test "marks grow with a shield that isn't crowded, and leave every quarter its emblem" (
  houses: Houses,
  marks: Marks,
  width: Width,
  part: Part,
) {
  set_time_limit(120s)
  expect_marked_clearly(houses, marks, width, part)
}

test "marks grow with up to 14 quarters, or 7 on a half, and not with one more" {
  set_time_limit(120s)
  (part, most) = each((Part.whole, 14), (Part.dexter, 7), (Part.sinister, 7))
  expect_marked_clearly(most + each(0, 1), 3, each(181, 253, 500, 1000), part)
}

expect [number(1.0), number(2.346), number(-0.001)] == ["1", "2.35", "0"]

fn shield_of(description: Str) -> Element {
  read_svg(drawn("house Varr: {description}\nman Wat: house Varr", "Wat"))
}

test "a chief can be seen on a stripe of its own tincture" {
  chief = shield_of("Per fess or and vert, a chief or").find_all("g")[0].find_all("path")[2]
  expect chief.get("stroke") == ink
}

test "wherever a band lies on its own paint, a line of another color shows its edge" (
  count: Count,
  tincture: Tincture,
) {
  other = if tincture is :vert { "red" } else { "green" }
  tinctures = each("{tincture.plain_name} and {other}", "{other} and {tincture.plain_name}")
  field = "{each(Pattern.all)} of {max(count, 2)} {tinctures}"
  shield = shield_of("{field}, a {each(Ordinary.all)} {tincture.plain_name}")
  paths = shield.find_all("g")[0].find_all("path")
  band = paths[2]
  points =
    band.shapes().flat_map(piece => piece.corners.map(corner => corner.mix(piece.center(), 0.05)))
  if points.any(point => paint_at(paths[..2], point) == band.get("fill")) {
    expect band.get("stroke") == if tincture is :sable { "#a39c94" } else { ink }
    expect band.number("stroke-width") >= 1.0
  }
}
