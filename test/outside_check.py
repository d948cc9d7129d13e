#!/usr/bin/env python3
"""Checks the built program, $PROGRAM, from outside: Python writes the PNG files and reads them back.

The pictures aren't the program's own sample. They're recolored as an editor would do it, with soft
masks and a cut-out background, and one of them is noise. The last few are added to the finished pack.
"""
import math
import random

from harness import check_pixels, rectangle_marks, run, write_png

WIDTH, HEIGHT, VARIANTS, NOISE_VARIANT = 180, 120, 10, 6
ADDED = 3
SWATCH = (40, 50, 30, 9)
rng = random.Random(1)


def overlay(color, shade):
    return 2 * shade * color if shade < 0.5 else 255 - 2 * (1 - shade) * (255 - color)


def colorway(shades):
    first, second = ([rng.randrange(256) for _ in range(3)] for _ in range(2))
    pixels = []
    for at, shade in enumerate(shades):
        x, y = at % WIDTH, at // WIDTH
        mask = min(max((x - 90 + 20 * math.sin(y / 15)) / 2, 0), 1)
        alpha = round(255 * min(max(40 - 40 * math.hypot(x / 85 - 1.06, y / 55 - 1.09), 0), 1))
        color = [round(overlay(a, shade) * (1 - mask) + overlay(b, shade) * mask) for a, b in zip(first, second)]
        pixels.append(bytes(color + [alpha]) if alpha else bytes(4))
    return pixels


shades = [0.5 + 0.3 * math.sin(at % WIDTH / 20) + rng.uniform(-0.1, 0.1) for at in range(WIDTH * HEIGHT)]
originals = [colorway(shades) for _ in range(VARIANTS + ADDED)]
originals[NOISE_VARIANT] = [rng.randbytes(4) for _ in shades]
for number, pixels in enumerate(originals):
    write_png(f"{number}.png", WIDTH, HEIGHT, pixels)

# The first two of these mark a swatch.
shown = [b"\0\0\1\xff", b"\xff\xff\xff\1", b"\0\0\0\xff", b"\xff\xff\xff\0"]
mask = rng.choices(shown, weights=[1, 1, 50, 50], k=WIDTH * HEIGHT)
write_png("mask.png", WIDTH, HEIGHT, mask)
swatches = [is_covered or pixel in shown[:2] for is_covered, pixel in zip(rectangle_marks(SWATCH, WIDTH, HEIGHT), mask)]

for limit in (0, 4):
    pack = f"pack-{limit}"
    names = [f"{number}.png" for number in range(VARIANTS + ADDED)]
    marks = ["--swatch", ",".join(map(str, SWATCH)), "--swatch-mask", "mask.png"]
    report = run("pack", *names[:VARIANTS], "-o", pack, "-e", str(limit), *marks).splitlines()[:VARIANTS]
    report += run("add", *names[VARIANTS:], "-o", pack).splitlines()
    for number, original in enumerate(originals):
        is_shared = "shared" in report[number]
        assert is_shared or number == NOISE_VARIANT, report
        common = ["-c", f"{pack}/common.cwc"] if is_shared else []
        run("unpack", f"{pack}/{number}.cwa", *common, "-o", f"{pack}/{number}.png")
        check_pixels(f"{pack}/{number}.png", WIDTH, HEIGHT, original, limit, swatches)
