// Redraws a house's shield to suit one compartment, and simplifies what would be too small to read.
import ./bands
import ./blazon { Blazon, Count, Emblem, Pattern, Tincture }
import ./disks { Disks }
import ./emblem_fitting { Spot, fit_emblems, min_radius }
import ./shape { Shape }
import ./stripe_fitting { alternate_stripes, readable_count }

// Shapes that are painted in one tincture, over the layers before them.
pub data Layer { tincture: Tincture, shapes: List<Shape> }

pub type Simplification =
  | fewer_stripes(pattern: Pattern, from: Count, to: Int)
  | fewer_emblems(emblem: Emblem, from: Count, to: Int)

pub data Design { layers: List<Layer>, spots: List<Spot>, simplifications: List<Simplification> }

fn is_band_carrying(blazon: Blazon) -> Bool { blazon.emblems?.is_on_band else false }

// Stripes are fitted below a chief or inside a bordure. Any other band lies over them.
fn striped_area(blazon: Blazon, cell: Shape) -> Shape {
  if blazon.band is some(band) and band.ordinary.is_at_edge {
    return bands.fit(band.ordinary, cell, is_band_carrying(blazon)).gaps[0]
  }

  cell
}

fn Design.add_field(edit self, blazon: Blazon, cell: Shape) {
  match blazon.field {
    :plain(tincture) => @layers.push(Layer { tincture, shapes: [cell] })
    :striped(stripes) => {
      area = striped_area(blazon, cell)
      count = readable_count(stripes, area)
      @layers.push(Layer { tincture: stripes.first, shapes: [cell] })
      @layers.push(Layer {
        tincture: stripes.second,
        shapes: alternate_stripes(stripes.pattern, count, area),
      })

      if count < stripes.count {
        @simplifications.push(:fewer_stripes(stripes.pattern, stripes.count, count))
      }
    }
  }
}

// Emblems stay clear of the disks that the shield's marks are on.
pub fn refit(blazon: Blazon, cell: Shape, disks: Disks?) -> Design {
  claim if blazon.emblems is some(emblems) {
    result.spots.all(spot => spot.radius >= min_radius(emblems.emblem))
  }

  // Whatever is left out is reported, and nothing else is.
  claim every change: Simplification {
    result.simplifications.has(change) == match change {
      :fewer_stripes(pattern, from, to) => blazon.field is :striped(stripes)
        and (pattern, from) == (stripes.pattern, stripes.count)
        and to == readable_count(stripes, striped_area(blazon, cell))
        and to < from
      :fewer_emblems(emblem, from, to) => blazon.emblems is some(emblems)
        and (emblem, from) == (emblems.emblem, emblems.count)
        and to == result.spots.size
        and to < from
    }
  }

  var design = Design { layers: [], spots: [], simplifications: [] }
  design.add_field(blazon, cell)

  var regions: List<Shape> = [cell]
  if blazon.band is some(band) {
    is_carrying = is_band_carrying(blazon)
    fitted = bands.fit(band.ordinary, cell, is_carrying)
    design.layers.push(Layer { tincture: band.tincture, shapes: fitted.pieces })
    regions = if is_carrying { fitted.pieces } else { fitted.gaps }
  }

  emblems = blazon.emblems else return design
  design.spots = fit_emblems(emblems, regions, blazon.band?.ordinary, disks)
  if design.spots.size < emblems.count {
    design.simplifications.push(:fewer_emblems(emblems.emblem, emblems.count, design.spots.size))
  }

  design
}
