#!/usr/bin/env python3
"""Checks the built program, $PROGRAM, from outside: Python writes the PNG files and reads them back.

The pictures aren't the program's own sample. They're recolored as an editor would do it, with soft
masks and a cut-out background, and one of them is noise.
"""
import math
import os
import random
import struct
import subprocess
import zlib

WIDTH, HEIGHT, VARIANTS, NOISE_VARIANT = 180, 120, 10, 6
SIGNATURE = b"\x89PNG\r\n\x1a\n"
SWATCH = (40, 50, 30, 9)
rng = random.Random(1)


def write_png(path, pixels):
    def chunk(name, data):
        return struct.pack(">I", len(data)) + name + data + struct.pack(">I", zlib.crc32(name + data))

    rows = b"".join(b"\0" + b"".join(pixels[y * WIDTH:(y + 1) * WIDTH]) for y in range(HEIGHT))
    header = struct.pack(">IIBBBBB", WIDTH, HEIGHT, 8, 6, 0, 0, 0)
    with open(path, "wb") as file:
        file.write(SIGNATURE + chunk(b"IHDR", header) + chunk(b"IDAT", zlib.compress(rows)))
        file.write(chunk(b"IEND", b""))


def read_png(path):
    """Reads only what the program writes for these pictures: RGBA, with Paeth's filter."""
    with open(path, "rb") as file:
        data = file.read()
    assert data.startswith(SIGNATURE)
    at, chunks = len(SIGNATURE), {}
    while at < len(data):
        size, name = struct.unpack_from(">I4s", data, at)
        end = at + 8 + size
        assert zlib.crc32(data[at + 4:end]) == int.from_bytes(data[end:end + 4], "big")
        chunks[name] = chunks.get(name, b"") + data[at + 8:end]
        at = end + 4
    assert struct.unpack(">IIBBBBB", chunks[b"IHDR"]) == (WIDTH, HEIGHT, 8, 6, 0, 0, 0)

    rows, above, pixels = zlib.decompress(chunks[b"IDAT"]), bytes(4 + 4 * WIDTH), []
    for start in range(0, len(rows), 1 + 4 * WIDTH):
        assert rows[start] == 4
        row = bytearray(4) + rows[start + 1:start + 1 + 4 * WIDTH]
        for x in range(4, len(row)):
            left, up, corner = row[x - 4], above[x], above[x - 4]
            row[x] = (row[x] + min(left, up, corner, key=lambda n: abs(left + up - corner - n))) % 256
        pixels += [bytes(row[x:x + 4]) for x in range(4, len(row), 4)]
        above = row
    return pixels


def overlay(color, shade):
    return 2 * shade * color if shade < 0.5 else 255 - 2 * (1 - shade) * (255 - color)


def colorway(shades):
    first, second = ([rng.randrange(256) for _ in range(3)] for _ in range(2))
    pixels = []
    for at, shade in enumerate(shades):
        x, y = at % WIDTH, at // WIDTH
        mask = min(max((x - 90 + 20 * math.sin(y / 15)) / 2, 0), 1)
        alpha = round(255 * min(max(40 - 40 * math.hypot(x / 85 - 1.06, y / 55 - 1.09), 0), 1))
        color = [round(overlay(a, shade) * (1 - mask) + overlay(b, shade) * mask) for a, b in zip(first, second)]
        pixels.append(bytes(color + [alpha]) if alpha else bytes(4))
    return pixels


def run(*arguments):
    return subprocess.run([os.environ["PROGRAM"], *arguments], check=True, stdout=subprocess.PIPE, text=True).stdout


shades = [0.5 + 0.3 * math.sin(at % WIDTH / 20) + rng.uniform(-0.1, 0.1) for at in range(WIDTH * HEIGHT)]
originals = [colorway(shades) for _ in range(VARIANTS)]
originals[NOISE_VARIANT] = [rng.randbytes(4) for _ in shades]
for number, pixels in enumerate(originals):
    write_png(f"{number}.png", pixels)

for limit in (0, 4):
    pack = f"pack-{limit}"
    names = [f"{number}.png" for number in range(VARIANTS)]
    report = run("pack", *names, "-o", pack, "-e", str(limit), "--swatch", ",".join(map(str, SWATCH)))
    for number, original in enumerate(originals):
        is_shared = "shared" in report.splitlines()[number]
        assert is_shared or number == NOISE_VARIANT, report
        common = ["-c", f"{pack}/common.cwc"] if is_shared else []
        run("unpack", f"{pack}/{number}.cwa", *common, "-o", f"{pack}/{number}.png")
        for at, (before, after) in enumerate(zip(original, read_png(f"{pack}/{number}.png"), strict=True)):
            is_swatch = 0 <= at % WIDTH - SWATCH[0] < SWATCH[2] and 0 <= at // WIDTH - SWATCH[1] < SWATCH[3]
            error = max(abs(a - b) for a, b in zip(before, after))
            assert error <= (0 if is_swatch else limit), (limit, number, at, before, after)
