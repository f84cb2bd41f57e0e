import random
import ./sample_arms { counted, description_of, random_arms }

fn refusal(description: Str) -> Text {
  _ = parse(description) catch e { return e.message }
  "accepted"
}

test "fields" {
  expect parse("Vert") == Blazon { field: :plain(:vert) }
  expect parse("Barry of eight or and azure.").field
    == :striped(Stripes { pattern: :barry, count: 8, first: :gold, second: :azure })
  expect parse("per pale red and silver") == parse("Paly of 2 gules and argent")
  expect parse("chequy or and sable") == parse("chequy of six or and sable")
}

test "emblems alone, around a band and on one" {
  roses = Emblems { emblem: :rose, count: 3, tincture: :gules }
  field: Field = :plain(:argent)
  expect parse("Argent, three roses gules") == Blazon { field, emblems: roses }
  expect parse("Argent, a chevron sable between three roses gules")
    == Blazon { field, band: Band { ordinary: :chevron, tincture: :sable }, emblems: roses }
  expect parse("Argent, three roses gules within a bordure vert")
    == Blazon { field, band: Band { ordinary: :bordure, tincture: :vert }, emblems: roses }
  expect parse("Argent, on a bend or three roses gules") == Blazon {
    field,
    band: Band { ordinary: :bend, tincture: :gold },
    emblems: Emblems { ..roses, is_on_band: true },
  }
}

test "a band with no tincture takes that of its emblems" {
  expect parse("Gules, a fess between two keys or") == parse("Gules, a fess or between two keys or")
}

test "every emblem can be named, in any number" (emblem: Emblem, count: Count) {
  expect parse("Sable, {counted(emblem, count)} or").emblems
    == Emblems { emblem, count, tincture: :gold }
}

test "any shield is read back from its description" (seed: u64) {
  var rng = random.new(seed)
  arms = random_arms(edit rng)
  expect parse(description_of(arms)) == arms
}

test "a mistake is explained" {
  expect refusal("").ends_with("but the description ends")
  expect refusal("Pink").starts_with("expected a tincture (or, argent, gules,")
  expect refusal("Or, a wombat gules").ends_with("tower, tree), but found 'wombat'")
  expect refusal("Or, 13 keys gules")
    == "expected 'a' or a number from one to twelve, but found '13'"
  expect refusal("Or, a fess gules wavy") == "expected the end of the description, but found 'wavy'"
  expect refusal("Or, on a cross gules a key or") == "a cross can't carry emblems"
  expect refusal("Or, a key gules and a bend vert") == "write 'a bend between' and then the emblems"
  expect refusal("Barry of one or and vert") == "a field needs at least two stripes"
  expect refusal("Per") == "expected fess, pale or bend, but the description ends"
}

test "a part that couldn't be seen is refused" {
  expect refusal("Or, a fess gold") == "the fess has the same tincture as the field"
  expect refusal("Or, a lion or") == "the lion has the same tincture as its ground"
  expect refusal("Or, on a chief vert a key vert") == "the key has the same tincture as its ground"
  expect refusal("Paly or and or") == "the field's two tinctures are the same"
  expect refusal("Or, on a chief vert a key or") == "accepted"
}
