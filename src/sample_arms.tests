// Makes up shields and writes their descriptions, for the tests of several modules.
import random { Rng }
import ./blazon { Band, Blazon, Emblem, Emblems, Field, Ordinary, Pattern, Stripes, Tincture }

// Each part has a tincture of its own, so that a test can tell if one is painted as another.
pub fn random_arms(edit rng: Rng) -> Blazon {
  tinctures = rng.sample(Tincture.all, 4)
  stripes = Stripes {
    pattern: Pattern.all[rng.below(Pattern.all.size)],
    count: rng.between(2, 12),
    first: tinctures[0],
    second: tinctures[1],
  }

  var arms = Blazon {
    field: if rng.chance(0.5) { :striped(stripes) } else { :plain(tinctures[0]) },
  }

  if rng.chance(0.6) {
    arms.band = Band {
      ordinary: Ordinary.all[rng.below(Ordinary.all.size)],
      tincture: tinctures[2],
    }
  }

  if rng.chance(0.7) {
    arms.emblems = Emblems {
      emblem: Emblem.all[rng.below(Emblem.all.size)],
      count: rng.between(1, if rng.chance(0.8) { 4 } else { 12 }),
      tincture: tinctures[3],
      is_on_band: (arms.band?.ordinary.can_carry else false) and rng.chance(0.5),
    }
  }

  arms
}

const numbers: List<Text> = [
  "one", "two", "three", "four", "five", "six", "seven", "eight", "nine", "ten", "eleven", "twelve",
]

// Returns words such as "one lion" or "three roses".
pub fn counted(emblem: Emblem, count: Int) -> Text {
  "{numbers[count - 1]} {if count == 1 { emblem.singular } else { emblem.plural }}"
}

fn word_for(tincture: Tincture) -> Str {
  if tincture is :gold { "or" } else { tincture.name }
}

fn field_words(field: Field) -> Text {
  match field {
    :plain(tincture) => word_for(tincture)
    :striped(stripes) => "{stripes.pattern} of {stripes.count} {word_for(stripes.first)} and {word_for(stripes.second)}"
  }
}

pub fn description_of(arms: Blazon) -> Text {
  var parts: List<Text> = [field_words(arms.field)]
  is_on_band = arms.emblems?.is_on_band else false
  if arms.band is some(band) {
    parts.push("{if is_on_band { "on " } else { "" }}a {band.ordinary} {word_for(band.tincture)}")
  }

  if arms.emblems is some(emblems) {
    if arms.band is not none and not is_on_band { parts.push("between") }
    parts.push("{counted(emblems.emblem, emblems.count)} {word_for(emblems.tincture)}")
  }

  parts.join(" ")
}
