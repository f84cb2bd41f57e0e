// Draws shields as SVG, with the top left corner of each at the origin.
import markup
import ./blazon { Emblem, Tincture }
import ./disks { Disks }
import ./emblem_fitting { Spot }
import ./marshalling { Bearing, Herald, Panel }
import ./refitting { Layer }
import ./shape { Shape }

// The pictures that shields refer to. A document has to include these once.
pub const emblem_pictures: Html = embed "emblems.svg"
const picture_radius = 50.0

pub const ink = "#2b2118"
const blank = "#e4d9bd"
const mark_ground = "#fffaf0"

pub fn number(value: F64) -> Text { "{value.round_to(2)}" }

// The shapes share a path, so that no seam shows where they meet.
fn path_data(shapes: [Shape]) -> Text {
  var text = ""
  for shape in shapes {
    for at, corner in shape.corners {
      text.add("{if at == 0 { "M" } else { " " }}{number(corner.x)} {number(corner.y)}")
    }

    if not shape.is_empty() { text.add("Z") }
  }

  text
}

fn outline(shapes: [Shape], thickness: F64) -> Html {
  """
    <path d="{path_data(shapes)}" fill="none" stroke="{ink}" stroke-width="{number(thickness)}"/>
    """
}

// Lines are pale where ink wouldn't show.
fn line_around(tincture: Tincture) -> Str {
  if tincture is :sable { "#a39c94" } else { ink }
}

fn draw_picture(emblem: Emblem, spot: Spot, tincture: Tincture) -> Html {
  scale = spot.radius / picture_radius
  transform = "translate({number(spot.center.x)} {number(spot.center.y)}) scale({scale.to_fixed(3)} {(scale * spot.stretch).to_fixed(3)})"

  // Lines thicken more slowly than the picture grows.
  thickness = (0.25 + spot.radius / 70.0) / scale
  """
    <use href="#{emblem}" transform="{transform}" fill="{tincture.paint}" stroke="{line_around(tincture)}" stroke-width="{number(thickness)}"/>
    """
}

// A band would vanish on a stripe of its own tincture, so there it has a line around it. The line
// is painted first, which hides it where the band's pieces meet.
fn draw_layer(layer: Layer, below: [Layer]) -> Html {
  (path, paint) = (path_data(layer.shapes), layer.tincture.paint)
  if not below.any(ground => ground.tincture == layer.tincture) {
    return "<path d=\"{path}\" fill=\"{paint}\"/>"
  }

  """
    <path d="{path}" fill="{paint}" stroke="{line_around(layer.tincture)}" stroke-width="1.6" paint-order="stroke"/>
    """
}

// The title is shown when the pointer rests on the panel.
fn draw_panel(herald: Herald, panel: Panel) -> Html {
  house = herald.realm.houses[panel.house]
  var parts = List<Html>()
  for at, layer in panel.design.layers { parts.push(draw_layer(layer, panel.design.layers[..at])) }

  if house.blazon.emblems is some(emblems) {
    for spot in panel.design.spots {
      parts.push(draw_picture(emblems.emblem, spot, emblems.tincture))
    }
  }

  "<g><title>{house.name}</title>{parts}</g>\n"
}

fn draw_mark_label(label: Str, spot: Spot) -> Html {
  size = spot.radius * min(1.4, 3.2 / F64(label.size))
  """
    <text x="{number(spot.center.x)}" y="{number(spot.center.y + 0.34 * size)}" font-size="{number(size)}" font-weight="bold" text-anchor="middle">{label}</text>
    """
}

// Each mark is on a pale disk, so that it shows against any quarter.
fn draw_marks(bearing: Bearing, disks: Disks) -> Html {
  radius = disks.radius
  var parts = List<Html>()
  for at in 0..disks.count {
    center = disks.center(at)
    parts.push("""
      <circle cx="{number(center.x)}" cy="{number(center.y)}" r="{number(radius)}" fill="{mark_ground}" stroke="{ink}"/>
      """)

    spot = Spot { center, radius: radius * 0.72, stretch: 1.0 }
    mark = bearing.marks.newest.get(at - (disks.count - bearing.marks.newest.size)) else {
      parts.push(draw_mark_label("+{bearing.marks.older_count}", spot))
      continue
    }

    parts.push(match mark.picture() {
      some(emblem) => draw_picture(emblem, spot, :gules)
      none => draw_mark_label("{mark.place}", spot)
    })
  }

  "{parts}\n"
}

// Draws one whole bearing, or two halves. The line between halves is heavier than those between
// quarters.
pub fn draw_shield(herald: Herald, bearings: [Bearing]) -> Html {
  var parts = List<Html>()
  for bearing in bearings {
    if bearing.panels.is_empty() {
      parts.push("<path d=\"{path_data([bearing.area])}\" fill=\"{blank}\"/>")
    }

    for panel in bearing.panels { parts.push(draw_panel(herald, panel)) }
    if bearing.panels.size > 1 {
      parts.push(outline(bearing.panels.map(panel => panel.cell), 0.9))
    }
  }

  parts.push(outline(bearings.map(bearing => bearing.area), 2.6))
  for bearing in bearings {
    if bearing.disks is some(disks) { parts.push(draw_marks(bearing, disks)) }
  }

  Html.join(parts)
}
