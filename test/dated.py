#!/usr/bin/env python3
"""Runs the built program on the dated example, and on trees of 1,200 people who all die in different years."""
from helpers import example, long_dynasty, run, words_of_roll

succession = example("succession.txt")
assert "a crescent as Aldric's second in line" in words_of_roll(succession, "--year", "311")
assert run(succession, "trace", "-", "Odo").stdout.endswith("""
Earlier arms:
   until 310: Varr, Thorne; a crescent, a crescent
   until 315: Varr, Thorne; a crescent
   until 320: Varr, Thorne, Morwen; a crescent
""")

# Nobody dies until all are born, so the last lord loses one mark at a time.
deep = long_dynasty(400, is_dated=True)
assert "Lord 400 Son of Lord 399 and Lady 400 Born 1202, died 3202" in words_of_roll(deep)
assert run(deep, "trace", "-", "Lord 400").stdout.count("\n   until ") == 400

# The last of 1,200 brothers moves up once a year.
lines = ["house Varr: Or", "man Aldric: house Varr", "woman Maud", "marriage Aldric + Maud"]
wide = "\n".join(lines + [f"son Son {n}: born {n}, died {5000 + n}" for n in range(1, 1201)])
assert words_of_roll(wide, "--year", "5601").endswith("the number 600 as Aldric's 600th in line.")
assert run(wide, "trace", "-", "Son 1200").stdout.count("\n   until ") == 1199
assert ">600</text>" in run(wide, "shield", "-", "Son 1200", "--year", "5601").stdout
