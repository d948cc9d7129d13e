#!/usr/bin/env python3
"""Tags pictures with drawn color chunks, and expects each to come back with its own and no others.

The check that pack makes on every run compares with the picture as it was read, so it can't notice a
chunk that was misread, or one that's written in the wrong place.
"""
import os
import random
import zlib

from harness import read_chunks, read_png, run, write_chunks, write_png

WIDTH, HEIGHT, COLORWAYS = 60, 40, 5
SIZES = {b"iCCP": 3000, b"sRGB": 1, b"gAMA": 4, b"cHRM": 32, b"cICP": 4}
OTHER_METADATA = [(b"eXIf", b"MM\0*"), (b"pHYs", bytes(9)), (b"tEXt", b"Title\0shoe")]
rng = random.Random(1)


def draw_chunk(name):
    contents = rng.randbytes(SIZES[name])
    return name, b"Drawn\0\0" + zlib.compress(contents) if name == b"iCCP" else contents


def draw_tags():
    return dict(draw_chunk(name) for name in SIZES if rng.random() < 0.5)


def write_tagged(path, source, tags):
    """Among the tags are other metadata, and color chunks that have to be ignored."""
    header, (_, stream), _ = read_chunks(source)
    before = rng.sample(list(tags.items()) + OTHER_METADATA, len(tags) + len(OTHER_METADATA))
    repeats = [draw_chunk(name) for name in tags if rng.random() < 0.3]
    between, after = list(draw_tags().items()), list(draw_tags().items())
    cut = rng.choice([0, len(stream) // 2])
    write_chunks(path, [header, *before, *repeats, (b"IDAT", stream[:cut]), *between, (b"IDAT", stream[cut:]), *after])


def pack(folder, tags_of_each):
    """Returns the size of the common part, and each variant's size, storage and unpacked pixels."""
    os.mkdir(folder)
    names = [f"{folder}/{number}.png" for number in range(len(SOURCES))]
    for name, source, tags in zip(names, SOURCES, tags_of_each):
        write_tagged(name, source, tags)
    report = run("pack", *names, "-o", folder).splitlines()

    variants = []
    for number, tags in enumerate(tags_of_each):
        is_shared = "shared" in report[number]
        added, back = f"{folder}/{number}.cwa", f"{folder}/{number}-back.png"
        run("unpack", added, *(["-c", f"{folder}/common.cwc"] if is_shared else []), "-o", back)
        _, *found, pixel_data, _ = read_chunks(back)
        assert pixel_data[0] == b"IDAT" and sorted(found) == sorted(tags.items()), (back, [name for name, _ in found])
        variants.append((os.path.getsize(added), is_shared, read_png(back, WIDTH, HEIGHT)))
    return os.path.getsize(f"{folder}/common.cwc"), variants


# The last picture is of something else, so it's independent unless a profile makes sharing pay.
run("sample", "-o", "in", "--count", str(COLORWAYS), "--width", str(WIDTH))
write_png("in/flat.png", WIDTH, HEIGHT, [b"\1\2\3\4"] * (WIDTH * HEIGHT))
SOURCES = [f"in/sneaker-{number + 1:02}.png" for number in range(COLORWAYS)] + ["in/flat.png"]
plain_common, plain = pack("plain", [{}] * len(SOURCES))
assert [is_shared for _, is_shared, _ in plain] == [True] * COLORWAYS + [False]

for case in range(20):
    # What all the pictures have is in the common part, and the levels are as they'd be without it.
    tags = draw_tags()
    common, variants = pack(f"same-{case}", [tags] * len(SOURCES))
    assert 0 <= common - plain_common - sum(map(len, tags.values())) <= 32
    for (size, is_shared, pixels), (plain_size, _, plain_pixels) in zip(variants[:COLORWAYS], plain):
        assert is_shared and size <= plain_size + 16 and pixels == plain_pixels

    # Variants differ in some kinds, in all of them, or in having any.
    choices = [tags, tags, {**tags, **draw_tags()}, draw_tags(), {}]
    pack(f"mixed-{case}", rng.choices(choices, k=len(SOURCES)))
