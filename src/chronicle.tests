import ./family_file
import ./sample_families { person_called }
import ./sample_trees { dated_dynasty }
import ./tree_writing { text_of }
import ./years

type EarlyYear = Int where 1 <= it <= 30
type FewYears = List<EarlyYear> where it.size <= 4

test "a scene knows what the dead died with, whichever years came before it" (
  seed: u64,
  visits: FewYears,
) {
  tree = dated_dynasty(seed, 15)
  realm = family_file.parse(text_of(tree))
  var chronicle = Chronicle(realm, years.afterward)
  for year in visits {
    scene = chronicle.scene_in(year)
    for at, relative in tree.people {
      arms = scene.died_with(person_called(realm, relative.name))
      if relative.parents is not none and relative.died is some(died) and died < year {
        then = tree.in_year(died)
        marks = then.marks_of(at).map(mark => mark.place)
        expect arms == Arms { houses: then.houses_of(at), marks }
      } else {
        expect arms is none
      }
    }
  }
}
