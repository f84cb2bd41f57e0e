#!/usr/bin/env python3
"""Reads the built program's SVG with a real XML parser: the example, odd names and a large tree."""
import os
import pathlib
import subprocess
import xml.etree.ElementTree as xml

SVG = "{http://www.w3.org/2000/svg}"


def run(family, *arguments):
    command = [os.environ["PROGRAM"], *arguments]
    return subprocess.run(command, input=family.encode(), stdout=subprocess.PIPE, check=True).stdout


def words_of_roll(family, *options):
    roll = xml.fromstring(run(family, "roll", "-", *options))
    ids = {"#" + element.get("id") for element in roll.iter() if element.get("id")}
    assert all(use.get("href") in ids for use in roll.iter(SVG + "use"))
    return " ".join("".join(text.itertext()) for text in roll.iter(SVG + "text"))


example = (pathlib.Path(__file__).parent.parent / "examples" / "ardenmere.txt").read_text()
words = words_of_roll(example)
assert "Inherited twice, counted once: Ashgrove, Corvane, Dunmarch and Eldermere." in words
assert "Dropped for lack of room: Norreys." in words
words = words_of_roll(example, "--size", "1000")
assert "Dropped" not in words and "Simplified" not in words

odd = "<Þór> & \"龍\" ]]>"
assert f"Borne by {odd}." in words_of_roll(f"title {odd}\nhouse {odd}: Or\nman {odd}: house {odd}")

# Each of 500 generations has two sons, and the younger marries the heiress of a new house.
emblems = "lions roses keys towers mullets eagles suns".split()
tinctures = "argent gules azure vert purpure sable tenne".split()
lines = ["man Lord 0: house H0"]
for n in range(501):
    lines.append(f"house H{n}: {tinctures[n % 7]}, {n // 49 + 1} {emblems[n // 7 % 7]} or")
    if n > 0:
        lines.append(f"woman Lady {n}: house H{n}, heiress")
        lines += [f"marriage Lord {n - 1} + Lady {n}", f"son Elder {n}", f"son Lord {n}"]
large = "\n".join(lines)
dropped = ", ".join(f"H{n}" for n in range(14, 500))
assert words_of_roll(large).endswith(f"Dropped for lack of room: {dropped} and H500.")
assert run(large, "trace", "-", "Lord 500").startswith(b"Lord 500 has the arms of 501 houses.")

# The last lord's shield stands by itself, and its only lettering is the count of his older marks.
for size in 90, 1000:
    command = [os.environ["PROGRAM"], "shield", "-", "Lord 500", "--size", str(size)]
    done = subprocess.run(command, input=large.encode(), capture_output=True, check=True)
    shield = xml.fromstring(done.stdout)
    ids = {"#" + element.get("id") for element in shield.iter() if element.get("id")}
    assert all(use.get("href") in ids for use in shield.iter(SVG + "use"))
    assert [text.text for text in shield.iter(SVG + "text")] == ["+498"]
    drawn = [title.text for title in shield.iter(SVG + "title")]
    listed = done.stderr.decode().removeprefix("arms: dropped for lack of room: ")
    assert drawn + listed.strip().replace(" and ", ", ").split(", ") == [f"H{n}" for n in range(501)]
