#!/usr/bin/env python3
"""Checks --drop-hidden in the built program, $PROGRAM, on cut-outs that Python masks and reads back."""
import filecmp
import math
import os
import random

from harness import check_pixels, rectangle_marks, run, write_png

WIDTH, HEIGHT, VARIANTS, ADDED = 240, 160, 6, 2
NUMBERS = range(VARIANTS + ADDED)
rng = random.Random(1)

# This is a row of pixels, from the backdrop into the product.
SWATCH = (0, 80, 60, 1)
swatches = rectangle_marks(SWATCH, WIDTH, HEIGHT)


def cut_out():
    """The alpha fades through every low level, and a grainy backdrop is still there past it."""
    color, pixels = [rng.randrange(256) for _ in range(3)], []
    for at in range(WIDTH * HEIGHT):
        x, y = at % WIDTH, at // WIDTH
        alpha = round(255 * min(max(5 - 5 * math.hypot(x / 90 - 1.33, y / 60 - 1.33), 0), 1) ** 2)
        levels = [round(level * (0.6 + 0.3 * math.sin(x / 20))) for level in color]
        pixels.append(bytes((levels if alpha else [rng.randrange(180, 220) for _ in range(3)]) + [alpha]))
    return pixels


def pack_and_add(pictures, pack, *options):
    names = [f"{pictures}/{number}.png" for number in NUMBERS]
    return run("pack", *names[:VARIANTS], "-o", pack, *options) + run("add", *names, "-o", pack)


def size(pack):
    return sum(entry.stat().st_size for entry in os.scandir(pack))


originals = [cut_out() for _ in NUMBERS]
assert {0, 1} <= {pixel[3] for pixel in originals[0]}
os.mkdir("masked")
os.mkdir("blanked")
for number, pixels in enumerate(originals):
    write_png(f"masked/{number}.png", WIDTH, HEIGHT, pixels)
    write_png(f"blanked/{number}.png", WIDTH, HEIGHT, [pixel if pixel[3] else bytes(4) for pixel in pixels])

for limit in (0, 3):
    kept, dropped, by_hand, marked = (f"{name}-{limit}" for name in ("kept", "dropped", "by-hand", "marked"))
    report = pack_and_add("masked", dropped, "-e", str(limit), "--drop-hidden")
    assert report == pack_and_add("blanked", by_hand, "-e", str(limit))
    for name in ["common.cwc"] + [f"{number}.cwa" for number in NUMBERS]:
        assert filecmp.cmp(f"{dropped}/{name}", f"{by_hand}/{name}", shallow=False), name

    pack_and_add("masked", kept, "-e", str(limit))
    assert size(dropped) < size(kept) / 2, (size(dropped), size(kept))

    pack_and_add("masked", marked, "-e", str(limit), "--drop-hidden", "--swatch", ",".join(map(str, SWATCH)))
    for number, original in enumerate(originals):
        run("unpack", f"{marked}/{number}.cwa", "-c", f"{marked}/common.cwc", "-o", f"{marked}/{number}.png")
        wanted = [pixel if pixel[3] or is_swatch else bytes(4) for pixel, is_swatch in zip(original, swatches)]
        check_pixels(f"{marked}/{number}.png", WIDTH, HEIGHT, wanted, limit, swatches)
