#!/usr/bin/env python3
"""Packs thirty lit renders that the program didn't draw, and compares its materials with the real ones.

A matte surface has one shade at each pixel, which is what a ramp assumes. A highlight adds white light
that doesn't follow that shade, so one glossy material can be taken for many. README.md has the figures
that this prints.
"""
import math
import os
import random

from harness import read_png, run, write_png

WIDTH, HEIGHT, VARIANTS, MATERIALS, LIMIT = 240, 160, 30, 8, 3
BACKDROP = 0


def unit(*vector):
    return [part / math.hypot(*vector) for part in vector]


def dot(a, b):
    return max(sum(x * y for x, y in zip(a, b)), 0)


LAMPS = [unit(-0.5, -0.6, 0.7), unit(0.7, -0.1, 0.6)]
HALFWAYS = [unit(x, y, z + 1) for x, y, z in LAMPS]


def surface(at):
    """Returns a pixel's material, and its diffuse and specular light. The shoe is a wrinkled dome."""
    x, y = (at % WIDTH - 120) / 110, (at // WIDTH - 80) / 66
    if x * x + y * y >= 1:
        return BACKDROP, 1, 0
    material = 1 if y > 0.6 else 2 if y > 0.35 else 3 + int(2.5 * (x + 1) + 0.4 * math.sin(4 * y)) % 5
    normal = unit(x + 0.15 * math.sin(19 * x + 5 * y), y + 0.15 * math.sin(13 * y), math.sqrt(1.1 - x * x - y * y))
    diffuse = 0.15 + 0.6 * dot(normal, LAMPS[0]) + 0.25 * dot(normal, LAMPS[1])
    return material, diffuse, sum(dot(normal, halfway) ** 30 for halfway in HALFWAYS)


def level_of(light):
    return round(255 * (12.92 * light if light < 0.0031308 else 1.055 * min(light, 1) ** (1 / 2.4) - 0.055))


def render(variant, gloss, texture):
    rng = random.Random(variant)
    colors = [[0.9] * 3] + [[0.02 + 0.8 * rng.random() ** 2 for _ in range(3)] for _ in range(MATERIALS - 1)]
    return [
        texture[at] if texture and material == BACKDROP
        else bytes([level_of(channel * diffuse + gloss * shine) for channel in colors[material]] + [255])
        for at, (material, diffuse, shine) in enumerate(SURFACES)
    ]


def pack(gloss, texture=None):
    """Returns the count of materials, which real ones each covers, and an addition's share of its size alone."""
    folder = f"gloss-{gloss}" + ("-textured" if texture else "")
    os.mkdir(folder)
    originals = [render(variant, gloss, texture) for variant in range(VARIANTS)]
    names = [f"{folder}/{variant}.png" for variant in range(VARIANTS)]
    for name, pixels in zip(names, originals):
        write_png(name, WIDTH, HEIGHT, pixels)
    report = run("pack", *names, "-o", folder, "-e", str(LIMIT)).splitlines()

    # The limit holds however many materials it finds.
    run("unpack", f"{folder}/7.cwa", "-c", f"{folder}/common.cwc", "-o", f"{folder}/back.png")
    for before, after in zip(originals[7], read_png(f"{folder}/back.png", WIDTH, HEIGHT)):
        assert max(abs(a - b) for a, b in zip(before, after)) <= LIMIT

    run("show", f"{folder}/common.cwc", "-o", folder)
    labels = read_png(f"{folder}/materials.png", WIDTH, HEIGHT)
    overlaps = set(zip(labels, (material for material, _, _ in SURFACES)))

    run("pack", names[7], "-o", f"{folder}/alone", "-e", str(LIMIT))
    found = int(report[VARIANTS].split()[-2])
    added, alone = os.path.getsize(f"{folder}/7.cwa"), os.path.getsize(f"{folder}/alone/7.cwa")
    common = os.path.getsize(f"{folder}/common.cwc")
    print(f"{folder}: {found} materials, common part {common}, addition {added}, alone {alone}")
    return found, overlaps, added / alone


SURFACES = [surface(at) for at in range(WIDTH * HEIGHT)]

# Each real material is one found material, to the pixel.
found, overlaps, share = pack(gloss=0)
assert found == len(overlaps) == len({label for label, _ in overlaps}) == MATERIALS, overlaps
assert share < 1 / 20

# The materials are no longer the real ones, but sharing still pays.
for gloss in (0.01, 0.3):
    _, _, share = pack(gloss)
    assert share < 1 / 7

# A textured backdrop is paid for once, so the additions stay about as they were on a plain one.
grain = random.Random(1)
pack(0.3, [bytes([150 + grain.randrange(60), 110 + grain.randrange(50), 60 + grain.randrange(40), 255]) for _ in SURFACES])
plain, textured = (sum(os.path.getsize(f"{folder}/{variant}.cwa") for variant in range(VARIANTS)) for folder in ("gloss-0.3", "gloss-0.3-textured"))
assert textured < 1.25 * plain, (plain, textured)
