// Redraws a house's shield to suit one compartment, and simplifies what would be too small to read.
import ./bands
import ./blazon { Blazon, Count, Emblem, Field, Pattern, Tincture }
import ./disks { Disks }
import ./emblem_fitting { Spot, fit_emblems, min_radius }
import ./shape { Shape }
import ./stripe_fitting { alternate_stripes, readable_count }

// Shapes that are painted in one tincture, over the layers before them.
pub data Layer { tincture: Tincture, shapes: List<Shape> }

pub type Simplification =
  | fewer_stripes(pattern: Pattern, from: Count, to: Int)
  | fewer_emblems(emblem: Emblem, from: Count, to: Int)

pub data Design { layers: List<Layer>, spots: List<Spot>, simplifications: List<Simplification> }

// Stripes are fitted to the one gap that a chief or a bordure leaves. Any other band lies over
// them.
spec fn striped_area(blazon: Blazon, cell: Shape) -> Shape {
  band = blazon.band else return cell
  if band.ordinary is not :chief | :bordure { return cell }
  bands.fit(band.ordinary, cell, blazon.emblems?.is_on_band else false).gaps.first() else cell
}

// The first tincture fills the cell, and any stripes fill `area`.
fn Design.add_field(edit self, field: Field, cell: Shape, area: Shape) {
  match field {
    :plain(tincture) => @layers.push(Layer { tincture, shapes: [cell] })
    :striped(stripes) => {
      count = readable_count(stripes, area)
      @layers.push(Layer { tincture: stripes.first, shapes: [cell] })
      @layers.push(Layer {
        tincture: stripes.second,
        shapes: alternate_stripes(stripes.pattern, count, area),
      })

      if count < stripes.count {
        @simplifications.push(:fewer_stripes(stripes.pattern, stripes.count, count))
      }
    }
  }
}

// Emblems stay clear of the disks that the shield's marks are on.
pub fn refit(blazon: Blazon, cell: Shape, disks: Disks?) -> Design {
  claim if blazon.emblems is some(emblems) {
    result.spots.all(spot => spot.radius >= min_radius(emblems.emblem))
  }

  // Whatever is left out is reported, and nothing else is.
  claim every change: Simplification {
    result.simplifications.has(change) == match change {
      :fewer_stripes(pattern, from, to) => blazon.field is :striped(stripes)
        and (pattern, from) == (stripes.pattern, stripes.count)
        and to == readable_count(stripes, striped_area(blazon, cell))
        and to < from
      :fewer_emblems(emblem, from, to) => blazon.emblems is some(emblems)
        and (emblem, from) == (emblems.emblem, emblems.count)
        and to == result.spots.size
        and to < from
    }
  }

  var design = Design { layers: [], spots: [], simplifications: [] }
  var regions: List<Shape> = [cell]
  if blazon.band is some(band) {
    is_carrying = blazon.emblems?.is_on_band else false
    fitted = bands.fit(band.ordinary, cell, is_carrying)
    design.add_field(
      blazon.field,
      cell,
      if band.ordinary.is_at_edge { fitted.gaps[0] } else { cell },
    )
    design.layers.push(Layer { tincture: band.tincture, shapes: fitted.pieces })
    regions = if is_carrying { fitted.pieces } else { fitted.gaps }
  } else {
    design.add_field(blazon.field, cell, cell)
  }

  emblems = blazon.emblems else return design
  design.spots = fit_emblems(emblems, regions, blazon.band?.ordinary, disks)
  if design.spots.size < emblems.count {
    design.simplifications.push(:fewer_emblems(emblems.emblem, emblems.count, design.spots.size))
  }

  design
}
