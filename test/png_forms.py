#!/usr/bin/env python3
"""Gives the built program every form of PNG file that it accepts, and expects the same pixels back.

The check that pack makes on every run compares with the picture as it was read, so it can't notice a
file that was misread.
"""
import itertools
import random
import struct
import zlib

from harness import paeth, read_png, run, write_chunks

GRAY, RGB, PALETTE, GRAY_ALPHA, RGBA = 0, 2, 3, 4, 6
CHANNELS = {GRAY: 1, RGB: 3, PALETTE: 1, GRAY_ALPHA: 2, RGBA: 4}
FORMS = [(color, depth) for color in (GRAY, PALETTE) for depth in (1, 2, 4, 8)] + [(RGB, 8), (GRAY_ALPHA, 8), (RGBA, 8)]

# The standard's own drawing of which pass holds each pixel of an interlaced file.
ADAM7 = ["16462646", "77777777", "56565656", "77777777", "36463646", "77777777", "56565656", "77777777"]
rng = random.Random(1)


def packed(samples, depth):
    bits = "".join(format(value, f"0{depth}b") for sample in samples for value in sample)
    return bytes(int(bits[at:at + 8].ljust(8, "0"), 2) for at in range(0, len(bits), 8))


def filtered(rows, step):
    out, above = bytearray(), itertools.repeat(0)
    for row in rows:
        kind = rng.randrange(5)
        out.append(kind)
        corners = itertools.chain(bytes(step), above)
        for level, left, up, corner in zip(row, bytes(step) + row, above, corners):
            out.append((level - [0, left, up, (left + up) // 2, paeth(left, up, corner)][kind]) % 256)
        above = row
    return out


def stream_of(samples, depth, is_interlaced):
    stream = b""
    for number in "1234567" if is_interlaced else [None]:
        rows = [[sample for x, sample in enumerate(line) if number in (None, ADAM7[y % 8][x % 8])] for y, line in enumerate(samples)]
        stream += filtered([packed(row, depth) for row in rows if row], len(samples[0][0]))
    level, strategy = rng.choice([(0, 0), (1, 0), (9, 0), (6, zlib.Z_FIXED), (6, zlib.Z_HUFFMAN_ONLY)])
    compressor = zlib.compressobj(level, memLevel=rng.choice([1, 9]), strategy=strategy)
    return compressor.compress(stream) + compressor.flush()


def write_form(path, width, height, color, depth, is_interlaced, has_transparency):
    """Returns the pixels that the file stands for."""
    pool = [tuple(rng.randrange(1 << depth) for _ in range(CHANNELS[color])) for _ in range(40)]
    samples = [rng.choices(pool, k=width) for _ in range(height)]

    # Rows that repeat from far above make matches of every length and distance.
    for y in range(1, height, 3):
        count = rng.randrange(width + 1)
        samples[y][:count] = rng.choice(samples[:y])[:count]

    palette = [rng.randbytes(3) for _ in range(1 << depth)]
    alphas = rng.randbytes(len(palette) // 2) if has_transparency else b""
    clear = samples[0][0] if has_transparency else None

    chunks = [(b"IHDR", struct.pack(">IIBBBBB", width, height, depth, color, 0, 0, is_interlaced))]
    if color == PALETTE:
        chunks.append((b"PLTE", b"".join(palette)))
    if has_transparency:
        # A reader has to ignore the bits above the depth.
        named = [value | rng.choice([0, rng.randrange(1 << 16)]) >> depth << depth for value in clear]
        chunks.append((b"tRNS", alphas if color == PALETTE else struct.pack(f">{len(named)}H", *named)))
    stream = stream_of(samples, depth, is_interlaced)
    cut = rng.randrange(len(stream))
    write_chunks(path, chunks + [(b"IDAT", stream[:cut]), (b"IDAT", stream[cut:]), (b"tEXt", b"Title\0shoe")])

    def pixel_of(sample):
        if color == PALETTE:
            return palette[sample[0]] + (alphas[sample[0]:sample[0] + 1] or b"\xff")
        levels = [value * 255 // ((1 << depth) - 1) for value in sample]
        alpha = levels.pop() if color in (GRAY_ALPHA, RGBA) else 0 if sample == clear else 255
        return bytes(levels * (3 // len(levels)) + [alpha])

    return [pixel_of(sample) for line in samples for sample in line]


for (width, height), (color, depth), is_interlaced, has_transparency in itertools.product(
    [(1, 1), (1, 9), (9, 1), (4, 4), (19, 21), (101, 90)], FORMS, (False, True), (False, True)
):
    if has_transparency and color in (GRAY_ALPHA, RGBA):
        continue
    name = f"{width}x{height}-color-{color}-depth-{depth}-{is_interlaced}-{has_transparency}"
    pixels = write_form(f"{name}.png", width, height, color, depth, is_interlaced, has_transparency)
    run("pack", f"{name}.png", "-o", name, "-e", "0")
    run("unpack", f"{name}/{name}.cwa", "-o", f"{name}/{name}.png")
    assert read_png(f"{name}/{name}.png", width, height) == pixels, name
