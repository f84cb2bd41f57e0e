test "a lead stays bold when it runs over a line" {
  expect wrap("Dropped for room:", "Varr and Mor.", 10.0, 60.0)
    == [("Dropped for", ""), ("room:", " Varr"), ("", "and Mor.")]
}

test "text is escaped, and a paragraph is as tall as its lines" {
  block = paragraph("<b> & more", Style { size: 10.0 }, 40.0)
  expect block.svg.xml().contains(">&lt;b&gt; &amp;</text>") and block.height == 25.0
}

fn expect_wrapped(lead: Str, text: Str) {
  // The family file's reader leaves single spaces between words.
  bold = unicode.words(lead).join(" ")
  plain = unicode.words("{text}{"W".repeat(40)}").join(" ")
  lines = wrap(bold, plain, 10.0, 200.0)
  expect lines.all(line => width_of(line.0 + line.1, 10.0) <= 200.01)
  expect lines.map(line => line.0).join("").replace(" ", "") == bold.replace(" ", "")
  expect lines.map(line => line.1).join("").replace(" ", "") == plain.replace(" ", "")
}

test "no line is too wide, and no letter is lost" (lead: Text, text: Text) {
  expect_wrapped(lead, text)
}

// Some of these join the character before them, or the one after, even if that's a space.
const pieces: List<Text> = ["W", "Þ", "龍", " ", " \u{301}", "\u{600} ", "\u{200d}", " \u{1f3fb}"]

test "long runs of characters that join their neighbors are wrapped with none lost" (
  picks: List<u8>,
  text: Text,
) {
  lead = picks.map(pick => pieces[Int(pick) % pieces.size]).join("").repeat(100)
  expect_wrapped(lead, "Þ{text}")
}

// In bold Liberation Serif, this letter is 1.098 times as wide as the type's size.
test "a name in wide capitals stays within its line" {
  lines = wrap("Ш".repeat(30), "", 10.0, 200.0)
  expect lines.all(line => F64(line.0.char_count()) * 10.98 <= 200.0)
}

// The widths of Latin, Greek and Cyrillic characters in ems, rounded up. Chromium measured them in
// Liberation Serif, and each is the widest of plain, bold and italic.
const measured: List<(F64, Text)> = [
  (0.28, " ',./\\il|¦·ìíîïĩīĭįıĺļłſії"),
  (0.34, "!()-:;`fjt¨ª²³´¸¹ºĵţŧ·ΐίιϊј‘’"),
  (0.46, "I[]cersz¡°ÌÍÎÏçèéêëćĉċčēĕėęěĨĪĬĮİŀŕŗřśŝşšźżžΙΪέεζνξςІЇгезсэѐёѓєѕ"),
  (0.5, "#$*0123456789?J_agovxy\{}¢£¤¥§«¯»¿àáâãäåðòóôõöøýÿāăąĝğġģĴľōŏőŷγλοτχόЈаоухў–"),
  (0.56, "\"Sbdhknpqu~±¶ßñ÷ùúûüþđĥħĳķĸńņňŋŚŜŞŠťũūŭůűųΊάΰαβδθκπρσυϋύЅЗбвдрьяђћ“”"),
  (0.62, "FP^µÞΡήημРийклнпцчъќѝџ"),
  (0.68, "+<=>BELTZ¬ÈÉÊË×ĒĔĖĘĚĹĻĽĿŁŢŤŦŹŻŽΒΓΔΕΖΞΣΤφЀЁЃЄБВГЕТЬЭ"),
  (0.73, "ACDNRUVXYwÀÁÂÃÄÅÇÐÑÙÚÛÜÝæĀĂĄĆĈĊČĎĐŃŅŇŉœŔŖŘŨŪŬŮŰŲŵŶŸΆΑΛΝΥΧΫψЌАДКСХЯмтф"),
  (0.78, "GHKOQ©®¼½¾ÒÓÔÕÖØďĜĞĠĢĤĦĶŊŌŎŐΌΗΘΚΟΠΨωώЍЎЏИЙЛНОПУЦЧЪюљ"),
  (0.84, "&mĲΈΏΦΩЂЋыњ"),
  (0.9, "ΎФшщ"),
  (1.0, "%@MWÆŒŴΉΜЖМЫж—…"),
  (1.13, "ЉЊШЩЮ"),
]

test "no character is wider than its estimate" {
  for (width, characters) in measured {
    expect characters.char_list().filter(c => em_width(c) < width) == []
  }
}
