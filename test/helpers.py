"""What the Python scripts share: running the built program, reading its SVG, and a long dynasty."""
import os
import pathlib
import subprocess
import xml.etree.ElementTree as xml

SVG = "{http://www.w3.org/2000/svg}"
PROJECT = pathlib.Path(__file__).parent.parent


def example(name):
    return (PROJECT / "examples" / name).read_text()


def run(family, *arguments):
    """Gives the family to the program on standard input, and expects it to succeed."""
    command = [os.environ["PROGRAM"], *arguments]
    done = subprocess.run(command, input=family, encoding="utf-8", capture_output=True, timeout=60)
    assert done.returncode == 0, (arguments, done.returncode, done.stderr)
    return done


def read_svg(text):
    """Parses a picture, and checks that every emblem it refers to is defined."""
    picture = xml.fromstring(text)
    ids = {"#" + element.get("id") for element in picture.iter() if element.get("id")}
    assert all(use.get("href") in ids for use in picture.iter(SVG + "use"))
    return picture


def words_of_roll(family, *options):
    roll = read_svg(run(family, "roll", "-", *options).stdout)
    return " ".join("".join(text.itertext()) for text in roll.iter(SVG + "text"))


def long_dynasty(generations, is_dated):
    """In each generation, the younger of two sons marries the heiress of a new house. If there are
    years, everyone dies in a different one, and nobody dies until all are born."""
    def life(born):
        return f"born {born}, died {2000 + born}" if is_dated else ""

    def line(start, *details):
        given = ", ".join(detail for detail in details if detail)
        return f"{start}: {given}" if given else start

    emblems = "lions roses keys towers mullets eagles suns".split()
    tinctures = "argent gules azure vert purpure sable tenne".split()
    lines = ["man Lord 0: house H0"]
    for n in range(generations + 1):
        lines.append(f"house H{n}: {tinctures[n % 7]}, {n // 49 + 1} {emblems[n // 7 % 7]} or")
        if n > 0:
            lines += [
                line(f"woman Lady {n}", f"house H{n}", "heiress", life(3 * n)),
                line(f"marriage Lord {n - 1} + Lady {n}", f"married {3 * n}" if is_dated else ""),
                line(f"son Elder {n}", life(3 * n + 1)),
                line(f"son Lord {n}", life(3 * n + 2)),
            ]
    return "\n".join(lines)
