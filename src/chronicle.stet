// The story as a roll tells it. A roll is asked for in one year, but the dead keep the arms that
// they died with, so its shields are of many years.
import ./cadency
import ./family { Realm }
import ./inheritance { Inheritance }
import ./succession { Places }

// What a shield shows, before any of it is dropped.
pub data Arms { houses: List<Size>, marks: List<Int> }

pub fn Arms.new(inheritance: Inheritance, at: Size) -> Arms {
  marks = cadency.marks_of(inheritance, at).map(mark => Int(mark.place))
  Arms { houses: inheritance.quarters[at], marks }
}

// All that's needed to draw and explain the shields of one year.
pub type Scene {
  pub readonly realm: read Realm,
  pub readonly asked_year: Int,
  pub readonly inheritance: Inheritance,
  pub readonly places_by_birth: List<Places>,
  arms_at_death: Map<Size, Arms> = Map(),
}
  claim @inheritance.is_of(@realm)

pub fn Scene.shield_year(self) -> Int { @inheritance.year }

// Returns none for anyone who lives to see this scene, and for anyone whose parents aren't in the
// tree, since their arms never change.
pub fn Scene.died_with(self, person: Size) -> read Arms? {
  if @realm.people[person].life.death_before(@shield_year()) is none { return none }
  @arms_at_death.get(person)
}

fn Scene.turn_to(edit self, year: Int) {
  claim @inheritance.year == year
  claim identical(self, Scene { ..old self, inheritance: @inheritance })

  if @inheritance.year != year { @inheritance = Inheritance(@realm, year) }
}

data Death { year: Int, person: Size }

// `unrecorded` has the deaths that the scene has no arms for yet, with the earliest last.
pub type Chronicle { scene: Scene, unrecorded: List<Death> }

pub fn Chronicle.new(realm: Realm, asked_year: Int) -> Chronicle {
  claim result.scene.realm == realm and result.scene.asked_year == asked_year

  var unrecorded = List<Death>()
  for at, person in realm.people {
    if person.origin is :child(_) and person.life.death_before(asked_year) is some(year) {
      unrecorded.push(Death { year, person: at })
    }
  }

  unrecorded.sort_by_int(death => -death.year)
  scene = Scene {
    realm,
    asked_year,
    inheritance: Inheritance(realm, asked_year),
    places_by_birth: succession.places_by_birth(realm.people),
  }

  Chronicle { scene, unrecorded }
}

// Stops at each death on the way, to record the arms of that year.
fn Chronicle.go_to(edit self, year: Int) {
  claim @scene.inheritance.year == year
  claim @scene.realm == old @scene.realm and @scene.asked_year == old @scene.asked_year

  while @unrecorded.last() is some(death) and death.year <= year {
    @scene.turn_to(death.year)
    @scene.arms_at_death[death.person] = Arms(@scene.inheritance, death.person)
    _ = @unrecorded.pop()
  }

  @scene.turn_to(year)
}

// Years can be visited in any order. From earliest to latest is quickest, since each year's
// inheritance is then worked out only once.
pub fn Chronicle.scene_in(edit self, shield_year: Int) -> edit Scene {
  require shield_year <= @scene.asked_year

  @go_to(shield_year)
  @scene
}
