// A house's simple shield, and the reader for its description, such as "Azure, a lion or".

pub table Tincture | plain_name: Str | paint: Str {
  gold             | "gold"          | "#e9b935"
  argent           | "silver"        | "#f7f5ee"
  gules            | "red"           | "#b9262c"
  azure            | "blue"          | "#23529f"
  vert             | "green"         | "#27753f"
  purpure          | "purple"        | "#6f3587"
  sable            | "black"         | "#2a272b"
  tenne            | "orange"        | "#cf6b22"
}

// The way that a field is cut into stripes. A field that's cut in two has two stripes.
pub table Pattern | halved_word: Str | noun: Str {
  barry           | "fess"           | "stripes"
  paly            | "pale"           | "stripes"
  bendy           | "bend"           | "stripes"
  chequy          | ""               | "checks across"
}

// A broad, plain shape that lies on the field. Only a single straight band can carry emblems.
pub table Ordinary | can_carry: Bool | is_at_edge: Bool {
  fess             | true            | false
  pale             | true            | false
  bend             | true            | false
  chief            | true            | true
  chevron          | false           | false
  cross            | false           | false
  saltire          | false           | false
  bordure          | false           | true
}

// A figure can be drawn taller to fill a narrow compartment, where a round emblem would look wrong.
pub table Emblem | singular: Str  | plural: Str      | can_stretch: Bool {
  anchor         | "anchor"       | "anchors"        | true
  annulet        | "annulet"      | "annulets"       | false
  crescent       | "crescent"     | "crescents"      | false
  crown          | "crown"        | "crowns"         | false
  dragon         | "dragon"       | "dragons"        | true
  eagle          | "eagle"        | "eagles"         | true
  fish           | "fish"         | "fishes"         | false
  fleur          | "fleur-de-lis" | "fleurs-de-lis"  | true
  heart          | "heart"        | "hearts"         | false
  key            | "key"          | "keys"           | true
  lion           | "lion"         | "lions"          | true
  lozenge        | "lozenge"      | "lozenges"       | true
  martlet        | "martlet"      | "martlets"       | false
  moline         | "cross-moline" | "crosses-moline" | false
  mullet         | "mullet"       | "mullets"        | false
  octofoil       | "octofoil"     | "octofoils"      | false
  rose           | "rose"         | "roses"          | false
  roundel        | "roundel"      | "roundels"       | false
  sun            | "sun"          | "suns"           | false
  sword          | "sword"        | "swords"         | true
  tower          | "tower"        | "towers"         | true
  tree           | "tree"         | "trees"          | true
}

const number_words: List<Text> = [
  "one", "two", "three", "four", "five", "six", "seven", "eight", "nine", "ten", "eleven", "twelve",
]

pub type Count = Int where 1 <= it <= 12
pub data Stripes { pattern: Pattern, count: Count, first: Tincture, second: Tincture }
pub type Field = plain(Tincture) | striped(Stripes)
pub data Band { ordinary: Ordinary, tincture: Tincture }
pub data Emblems { emblem: Emblem, count: Count, tincture: Tincture, is_on_band: Bool = false }
pub data Blazon { field: Field, band: Band? = none, emblems: Emblems? = none }
pub data BadBlazon { message: Text }

// `or` is a word of the language, so that tincture's case has its English name.
fn Tincture.word(self) -> Str {
  if self is :gold { "or" } else { @name }
}

type Reader { words: List<Text>, at: Size = 0 }

// Returns the next word, which is empty at the end.
fn Reader.peek(self) -> Str {
  if @at < @words.size { @words[@at] } else { "" }
}

fn Reader.accept(edit self, word: Str) -> Bool {
  if @at >= @words.size or @words[@at] != word { return false }
  @at += 1
  true
}

fn Reader.expected(self, what: Str) -> BadBlazon {
  found = if @peek().is_empty() { "the description ends" } else { "found '{@peek()}'" }
  BadBlazon { message: "expected {what}, but {found}" }
}

fn Reader.maybe_tincture(edit self) -> Tincture? {
  for tincture in Tincture.all {
    if @accept(tincture.word()) or @accept(tincture.plain_name) { return tincture }
  }

  none
}

fn Reader.tincture(edit self) -> Tincture {
  choices = Tincture.all.map(tincture => "{tincture.word()}").join(", ")
  @maybe_tincture() else fail @expected("a tincture ({choices})")
}

fn Reader.count(edit self) -> Count {
  if @accept("a") or @accept("an") { return 1 }
  for count in 1..=12 {
    if @accept(number_words[count - 1]) or @accept("{count}") { return count }
  }

  fail @expected("'a' or a number from one to twelve")
}

fn Reader.stripes(edit self, pattern: Pattern, count: Count) -> Field {
  if count < 2 {
    fail BadBlazon { message: "a field needs at least two stripes" }
  }

  first = @tincture()
  if not @accept("and") { fail @expected("'and' and a second tincture") }
  second = @tincture()
  if first == second {
    fail BadBlazon { message: "the field's two tinctures are the same" }
  }

  :striped(Stripes { pattern, count, first, second })
}

fn Reader.field(edit self) -> Field {
  if @accept("per") {
    for pattern in Pattern.all {
      if @accept(pattern.halved_word) { return @stripes(pattern, 2) }
    }

    fail @expected("fess, pale or bend")
  }

  for pattern in Pattern.all {
    if @accept(pattern.name) {
      count = if @accept("of") { @count() } else { 6 }
      return @stripes(pattern, count)
    }
  }

  :plain(@tincture())
}

// Reads words such as "a bend", or else reads nothing.
fn Reader.maybe_ordinary(edit self) -> Ordinary? {
  if @peek() != "a" { return none }
  ordinary = try Ordinary.from_name(try @words.get(@at + 1))
  @at += 2
  ordinary
}

fn Reader.emblems(edit self) -> Emblems {
  count = @count()
  for emblem in Emblem.all {
    if @accept(emblem.singular) or @accept(emblem.plural) {
      return Emblems { emblem, count, tincture: @tincture() }
    }
  }

  choices = Emblem.all.map(emblem => "{emblem.singular}").join(", ")
  fail @expected("an emblem ({choices})")
}

// Reads all that follows the field.
fn Reader.charges(edit self, field: Field) -> Blazon {
  if @peek().is_empty() { return Blazon { field } }

  if @accept("on") {
    ordinary = @maybe_ordinary() else fail @expected("a fess, a pale, a bend or a chief")
    if not ordinary.can_carry {
      fail BadBlazon { message: "a {ordinary.name} can't carry emblems" }
    }

    band = Band { ordinary, tincture: @tincture() }
    return Blazon { field, band, emblems: Emblems { ..@emblems(), is_on_band: true } }
  }

  if @maybe_ordinary() is some(ordinary) {
    // In "a fess between two keys or", the fess takes the tincture of the keys.
    if @accept("between") {
      emblems = @emblems()
      return Blazon { field, band: Band { ordinary, tincture: emblems.tincture }, emblems }
    }

    band = Band { ordinary, tincture: @tincture() }
    return Blazon { field, band, emblems: if @accept("between") { @emblems() } else { none } }
  }

  emblems = @emblems()
  if @peek().is_empty() { return Blazon { field, emblems } }
  _ = @accept("and") or @accept("within")
  ordinary = @maybe_ordinary() else fail @expected("a chief or a bordure")
  if not ordinary.is_at_edge {
    fail BadBlazon { message: "write 'a {ordinary.name} between' and then the emblems" }
  }

  Blazon { field, band: Band { ordinary, tincture: @tincture() }, emblems }
}

// Refuses a part that has the same tincture as all that's under it, since it couldn't be seen.
fn Blazon.check_visible(self) {
  if @band is some(band) and @field == :plain(band.tincture) {
    fail BadBlazon { message: "the {band.ordinary.name} has the same tincture as the field" }
  }

  emblems = @emblems else return
  ground = if @band is some(band) and emblems.is_on_band { :plain(band.tincture) } else { @field }
  if ground == :plain(emblems.tincture) {
    fail BadBlazon { message: "the {emblems.emblem.singular} has the same tincture as its ground" }
  }
}

pub fn parse(description: Str) -> Blazon {
  cleaned = description.lower_ascii().replace(",", " ")
  var reader = Reader { words: cleaned.trim_suffix(".").words().map(word => "{word}") }
  field = reader.field()
  blazon = reader.charges(field)
  if not reader.peek().is_empty() { fail reader.expected("the end of the description") }
  blazon.check_visible()
  blazon
}
