"""What the Python scripts share: running the built program, PNG files by Python's own zlib, and comparing pixels."""
import os
import struct
import subprocess
import zlib

SIGNATURE = b"\x89PNG\r\n\x1a\n"


def run(*arguments):
    return subprocess.run([os.environ["PROGRAM"], *arguments], check=True, stdout=subprocess.PIPE, text=True).stdout


def write_chunks(path, chunks):
    with open(path, "wb") as file:
        file.write(SIGNATURE)
        for name, data in chunks + [(b"IEND", b"")]:
            file.write(struct.pack(">I", len(data)) + name + data + struct.pack(">I", zlib.crc32(name + data)))


def write_png(path, width, height, pixels):
    """Each pixel is four bytes."""
    rows = b"".join(b"\0" + b"".join(pixels[y * width:(y + 1) * width]) for y in range(height))
    header = struct.pack(">IIBBBBB", width, height, 8, 6, 0, 0, 0)
    write_chunks(path, [(b"IHDR", header), (b"IDAT", zlib.compress(rows))])


def paeth(left, up, corner):
    return min(left, up, corner, key=lambda level: abs(left + up - corner - level))


def read_chunks(path):
    """Returns each chunk's name and contents, in order."""
    with open(path, "rb") as file:
        data = file.read()
    assert data.startswith(SIGNATURE)
    at, chunks = len(SIGNATURE), []
    while at < len(data):
        size, name = struct.unpack_from(">I4s", data, at)
        end = at + 8 + size
        assert zlib.crc32(data[at + 4:end]) == int.from_bytes(data[end:end + 4], "big")
        chunks.append((name, data[at + 8:end]))
        at = end + 4
    return chunks


def read_png(path, width, height):
    """Reads only what the program writes: RGB or RGBA, with Paeth's filter."""
    chunks = {}
    for name, data in read_chunks(path):
        chunks[name] = chunks.get(name, b"") + data
    color = chunks[b"IHDR"][9]
    step = {2: 3, 6: 4}[color]
    assert struct.unpack(">IIBBBBB", chunks[b"IHDR"]) == (width, height, 8, color, 0, 0, 0)

    rows, above, pixels = zlib.decompress(chunks[b"IDAT"]), bytes(step + step * width), []
    for start in range(0, len(rows), 1 + step * width):
        assert rows[start] == 4
        row = bytearray(step) + rows[start + 1:start + 1 + step * width]
        for x in range(step, len(row)):
            row[x] = (row[x] + paeth(row[x - step], above[x], above[x - step])) % 256
        pixels += [bytes(row[x:x + step]).ljust(4, b"\xff") for x in range(step, len(row), step)]
        above = row
    assert len(pixels) == width * height
    return pixels


def rectangle_marks(rectangle, width, height):
    """Marks each pixel that --swatch LEFT,TOP,WIDTH,HEIGHT keeps exact."""
    left, top, across, down = rectangle
    return [0 <= x - left < across and 0 <= y - top < down for y in range(height) for x in range(width)]


def check_pixels(path, width, height, wanted, limit, swatches):
    """Asserts that an unpacked picture is within the limit, is exact at the swatches, and kept its opacity."""
    decoded = read_png(path, width, height)
    for at, (before, after, is_swatch) in enumerate(zip(wanted, decoded, swatches, strict=True)):
        error = max(abs(a - b) for a, b in zip(before, after))
        assert error <= (0 if is_swatch else limit), (path, at, before, after)
        assert before[3] not in (0, 255) or after[3] == before[3], (path, at, before, after)
