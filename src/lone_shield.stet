// Draws one person's shield by itself, on a transparent ground.
import ./drawing { draw_shield }
import ./family { Realm }
import ./inheritance { Inheritance }
import ./lettering { Block }
import ./marshalling { Herald, Width }
import ./shape

// Marks stand up to 6 pixels above the top edge, at any size. Everyone has this margin, with marks
// or without, so that their pictures line up.
const margin = 8.0

// `dropped` names the houses that there's no room for, since the picture has no caption to list
// them.
pub data LoneShield { svg: Text, dropped: List<Text> }

pub fn draw_alone(realm: Realm, person: Size, width: Width, asked_year: Int) -> LoneShield {
  require realm.people[person].life.born.has_come(asked_year)

  inheritance = Inheritance(realm, realm.people[person].life.year_of_arms(asked_year))
  var herald = Herald(realm, width)
  bearing = herald.bearing(inheritance, person, :whole)
  height = F64(width) * shape.shield_height_ratio
  var picture = Block { svg: drawing.emblem_pictures, height: 0.0 }
  picture.place(Block { svg: draw_shield(herald, [bearing]), height }, margin, margin)
  LoneShield {
    svg: lettering.document(
      F64(width) + 2.0 * margin,
      (picture.height + margin).ceil(),
      picture.svg,
    ),
    dropped: bearing.quartering.dropped.map(house => herald.realm.houses[house].name),
  }
}
