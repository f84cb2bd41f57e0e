// Sets text in SVG, which doesn't wrap lines by itself.
import markup
import unicode
import unicode/wrapping
import ./drawing { number }

// These fonts have the same widths, which `em_width` estimates.
pub const font_family = "'Times New Roman', 'Liberation Serif', Times, serif"

pub data Style {
  size: F64,
  color: Str = drawing.ink,
  is_bold: Bool = false,
  is_italic: Bool = false,
  is_centered: Bool = false,
}

// Some SVG whose top left corner is at the origin.
pub data Block { svg: Html, height: F64 }

pub fn Block.empty() -> Block { Block { svg: "", height: 0.0 } }

// Puts another block at a position in this one, which grows to hold it.
pub fn Block.place(edit self, block: Block, x: F64, y: F64) {
  @svg.add("<g transform=\"translate({number(x)} {number(y)})\">{block.svg}</g>\n")
  @height = max(@height, y + block.height)
}

pub fn Block.append(edit self, block: Block, gap: F64) { @place(block, 0.0, @height + gap) }

// Returns a whole SVG file. All that's drawn in it takes its font and its corners from here.
pub fn document(width: F64, height: F64, content: Html) -> Text {
  svg: Html = """
    <svg xmlns="http://www.w3.org/2000/svg" width="{number(width)}" height="{number(height)}" viewBox="0 0 {number(width)} {number(height)}" font-family="{font_family}" stroke-linejoin="round">
    {content}
    </svg>

    """
  svg.xml()
}

// This errs on the wide side, so that it will do for bold type too.
fn em_width(c: Char) -> F64 {
  match c {
    ' ' | '.' | ',' | '\'' | 'i' | 'l' => 0.28
    'f' | 'j' | 't' | ':' | ';' | '(' | ')' | '-' => 0.34
    'c' | 'e' | 'r' | 's' | 'z' => 0.46
    'm' | 'w' | 'њ' | 'ы' => 0.84
    'M' | 'W' | '@' | '%' | '&' | '—' | '…' | 'ж' | 'ш' | 'щ' => 1.0
    'a'..='z' | '0'..='9' => 0.56
    'A'..='Z' => 0.78
    else => match unicode.char_width(c) {
      0 => 0.0
      1 => if unicode.is_upper(c) { 1.13 } else { 0.78 }
      else => 1.25
    }
  }
}

fn width_of(text: Str, size: F64) -> F64 {
  var width = 0.0
  for c in text.chars { width += em_width(c) * size }
  width
}

// Returns the words, with any that's wider than a line cut into several.
fn words_that_fit(text: Str, size: F64, width: F64) -> List<Text> {
  var words = List<Text>()
  for word in text.words() {
    var piece = "", used = 0.0
    for letter in unicode.graphemes(word) {
      if used + width_of(letter, size) > width and not piece.is_empty() {
        words.push(replace(edit piece, ""))
        used = 0.0
      }

      piece.add(letter)
      used += width_of(letter, size)
    }

    words.push(piece)
  }

  words
}

// Returns the bold part and the plain part of each line.
fn wrap(lead: Str, text: Str, size: F64, width: F64) -> List<(Text, Text)> {
  bold = words_that_fit(lead, size, width)
  whole = (bold + words_that_fit(text, size, width)).join(" ")
  var lines = List<(Text, Text)>(), bold_left = bold.size
  for line in wrapping.at_spaces(whole, width, word => width_of(word, size)) {
    words = line.words().list()
    bold_here = min(bold_left, words.size)
    start = words[..bold_here].join(" ")
    lines.push((start, line[start.size..]))
    bold_left -= bold_here
  }

  lines
}

// The lead is in bold, and the text follows it on the same line.
pub fn paragraph(text: Str, style: Style, width: F64, lead: Str = "") -> Block {
  x = number(if style.is_centered { width / 2.0 } else { 0.0 })
  var lines = List<Html>(), height = 0.0
  for (bold, plain) in wrap(lead, text, style.size, width) {
    start: Html = if bold.is_empty() { "" } else { "<tspan font-weight=\"bold\">{bold}</tspan>" }
    lines.push("<text x=\"{x}\" y=\"{number(height + 0.9 * style.size)}\">{start}{plain}</text>")
    height += 1.25 * style.size
  }

  weight = if style.is_bold { "bold" } else { "normal" }
  slant = if style.is_italic { "italic" } else { "normal" }
  anchor = if style.is_centered { "middle" } else { "start" }
  svg: Html = """
    <g font-size="{number(style.size)}" fill="{style.color}" font-weight="{weight}" font-style="{slant}" text-anchor="{anchor}">{lines}</g>
    """
  Block { svg, height }
}
