test "a lead stays bold when it runs over a line" {
  expect wrap("Dropped for room:", "Varr and Mor.", 10.0, 60.0)
    == [("Dropped for", ""), ("room:", " Varr"), ("", "and Mor.")]
}

test "text is escaped, and a paragraph is as tall as its lines" {
  block = paragraph("<b> & more", Style { size: 10.0 }, 40.0)
  expect block.svg.xml().contains(">&lt;b&gt; &amp;</text>") and block.height == 25.0
}

fn expect_wrapped(lead: Str, text: Str) {
  // The family file's reader leaves single spaces between words.
  bold = unicode.words(lead).join(" ")
  plain = unicode.words("{text}{"W".repeat(40)}").join(" ")
  lines = wrap(bold, plain, 10.0, 200.0)
  expect lines.all(line => width_of(line.0 + line.1, 10.0) <= 200.01)
  expect lines.map(line => line.0).join("").replace(" ", "") == bold.replace(" ", "")
  expect lines.map(line => line.1).join("").replace(" ", "") == plain.replace(" ", "")
}

test "no line is too wide, and no letter is lost" (lead: Text, text: Text) {
  expect_wrapped(lead, text)
}

// Some of these join the character before them, or the one after, even if that's a space.
const pieces: List<Text> = ["W", "Þ", "龍", " ", " \u{301}", "\u{600} ", "\u{200d}", " \u{1f3fb}"]

test "the same holds for long runs of characters that join their neighbors" (
  picks: List<u8>,
  text: Text,
) {
  lead = picks.map(pick => pieces[Int(pick) % pieces.size]).join("").repeat(100)
  expect_wrapped(lead, "Þ{text}")
}

// In bold Liberation Serif, this letter is 1.098 times as wide as the type's size.
test "a name in wide capitals stays within its line" {
  lines = wrap("Ш".repeat(30), "", 10.0, 200.0)
  expect lines.all(line => F64(line.0.char_count()) * 10.98 <= 200.0)
}
