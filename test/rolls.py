#!/usr/bin/env python3
"""Reads the built program's SVG with a real XML parser: the examples, odd names and a large tree."""
from helpers import SVG, example, long_dynasty, read_svg, run, words_of_roll

# This is the first roll in README.md.
assert words_of_roll(example("varr.txt")).endswith(
    "Tam Son of Aldric and Maud Quarters his father's arms with those of his mother, an heiress. "
    "1. Varr, from Aldric. 2. Thorne, from the heiress Maud. Mark: a crescent as Aldric's second child."
)

ardenmere = example("ardenmere.txt")
words = words_of_roll(ardenmere)
assert "Inherited twice, counted once: Ashgrove, Corvane, Dunmarch and Eldermere." in words
assert "Dropped for lack of room: Norreys." in words
words = words_of_roll(ardenmere, "--size", "1000")
assert "Dropped" not in words and "Simplified" not in words

odd = "<Þór> & \"龍\" ]]>"
assert f"Borne by {odd}." in words_of_roll(f"title {odd}\nhouse {odd}: Or\nman {odd}: house {odd}")

large = long_dynasty(500, is_dated=False)
dropped = ", ".join(f"H{n}" for n in range(14, 500))
assert words_of_roll(large).endswith(f"Dropped for lack of room: {dropped} and H500.")
assert run(large, "trace", "-", "Lord 500").stdout.startswith("Lord 500 has the arms of 501 houses.")

# The last lord's shield stands by itself, and its only lettering is the count of his older marks.
for size in 90, 1000:
    done = run(large, "shield", "-", "Lord 500", "--size", str(size))
    shield = read_svg(done.stdout)
    assert [text.text for text in shield.iter(SVG + "text")] == ["+498"]
    drawn = [title.text for title in shield.iter(SVG + "title")]
    listed = done.stderr.removeprefix("arms: dropped for lack of room: ")
    assert drawn + listed.strip().replace(" and ", ", ").split(", ") == [f"H{n}" for n in range(501)]
