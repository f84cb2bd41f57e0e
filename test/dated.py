#!/usr/bin/env python3
"""Runs the built program on the dated example, and on trees of 1,200 people who all die in different years."""
import os
import pathlib
import subprocess
import xml.etree.ElementTree as xml

SVG = "{http://www.w3.org/2000/svg}"


def run(family, *arguments):
    command = [os.environ["PROGRAM"], *arguments]
    done = subprocess.run(command, input=family.encode(), stdout=subprocess.PIPE, check=True, timeout=60)
    return done.stdout.decode()


def words_of_roll(family, *options):
    roll = xml.fromstring(run(family, "roll", "-", *options))
    return " ".join("".join(text.itertext()) for text in roll.iter(SVG + "text"))


example = (pathlib.Path(__file__).parent.parent / "examples" / "succession.txt").read_text()
assert "a crescent as Aldric's second in line" in words_of_roll(example, "--year", "311")
assert run(example, "trace", "-", "Odo").endswith("""
Earlier arms:
   until 310: Varr, Thorne; a crescent, a crescent
   until 315: Varr, Thorne; a crescent
   until 320: Varr, Thorne, Morwen; a crescent
""")

# In each of 400 generations, the younger of two sons marries the heiress of a new house. Nobody dies
# until all are born, so the last lord loses one mark at a time.
emblems = "lions roses keys towers mullets eagles suns".split()
tinctures = "argent gules azure vert purpure sable tenne".split()
lines = ["man Lord 0: house H0"]
for n in range(401):
    lines.append(f"house H{n}: {tinctures[n % 7]}, {n // 49 + 1} {emblems[n // 7 % 7]} or")
    if n > 0:
        lines.append(f"woman Lady {n}: house H{n}, heiress, born {3 * n}, died {2000 + 3 * n}")
        lines.append(f"marriage Lord {n - 1} + Lady {n}: married {3 * n}")
        lines.append(f"son Elder {n}: born {3 * n + 1}, died {2001 + 3 * n}")
        lines.append(f"son Lord {n}: born {3 * n + 2}, died {2002 + 3 * n}")
deep = "\n".join(lines)
assert "Lord 400 Son of Lord 399 and Lady 400 Born 1202, died 3202" in words_of_roll(deep)
assert run(deep, "trace", "-", "Lord 400").count("\n   until ") == 400

# The last of 1,200 brothers moves up once a year.
lines = ["house Varr: Or", "man Aldric: house Varr", "woman Maud", "marriage Aldric + Maud"]
wide = "\n".join(lines + [f"son Son {n}: born {n}, died {5000 + n}" for n in range(1, 1201)])
assert words_of_roll(wide, "--year", "5601").endswith("the number 600 as Aldric's 600th in line.")
assert run(wide, "trace", "-", "Son 1200").count("\n   until ") == 1199
assert ">600</text>" in run(wide, "shield", "-", "Son 1200", "--year", "5601")
