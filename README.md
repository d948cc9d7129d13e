# colorway

Packs aligned PNG pictures of one product in many colors. It finds the materials by grouping the
pixels that change color together, and stores their regions and shading once, in `common.cwc`. Each
variant's addition, `NAME.cwa`, has a dark-to-light ramp for each material, and patches wherever the
ramps miss, as at a print. A variant that would cost more that way is stored independently.

## Using it

Build it with `stet release -o out/colorway`, and put `out` on your PATH. Then:

    colorway sample -o pictures     # draws thirty colorways of a sneaker to try it on
    colorway pack pictures/*.png -o pack --limit 3 --swatch 600,560,16,16
    colorway unpack pack/sneaker-05.cwa --common pack/common.cwc -o sneaker-05.png
    colorway show pack/common.cwc -o found     # draws the materials and shading that it found

- `--limit` is how far any channel of any pixel may be off, in levels of 255. It's 3 by default, and
  0 is lossless. At 3 a soft shadow can show faint bands, which a lower limit removes.
- `--swatch LEFT,TOP,WIDTH,HEIGHT` keeps a rectangle exact, and may be repeated. `--swatch-mask PNG`
  does so for each pixel that isn't black or fully transparent in that picture.
- `pack` prints each file's size, whether it's shared or independent, and its worst error. An
  independent variant needs no `--common`.
- It exits with 1 if it can't use a file or a swatch, and with 2 for a wrong command line.

## What to expect

These are the thirty sample pictures, on four cores. At 1200x800 they take 9 MB as PNG files, and the
first takes 51 KB if it's stored independently at limit 3.

| Pictures | Limit | Common part | Typical addition | Time to pack |
|-|-|-|-|-|
| 1200x800 | 3 | 67 KB | 0.3 KB, and up to 2.9 KB with a print | 0.5 s |
| 1200x800 | 1 | 118 KB | 1.9 KB | 0.9 s |
| 1200x800 | 0 | 164 KB | 48 KB | 1.9 s |
| 1200x800, with 3 levels of noise | 3 | 191 KB | 17 KB | 1.0 s |
| 3000x2000 | 3 | 221 KB | 0.4 KB | 2.2 s, in 0.9 GB of memory |

Noise that differs between variants can't be shared, so choose a limit above it. A backdrop or a logo
of many colors isn't a few ramps, so it's patched in every variant. It hasn't been tried on real
photographs.

## How it works

- `src/learn` finds the materials. A pixel's colors in all the variants make one point, and a
  material's points lie along a curve. Curves are grown from seeds, and each pixel gets a place on
  one, or at a smooth edge, a mix of two.
- `src/format` has the two kinds of file. One description of each serves for writing and reading.
- `src/packer.stet` decides what's shared, and `src/png` reads and writes pictures.

## What's proved, checked and tested

**Checked on every run.** Before it saves anything, `pack` decodes each addition from its bytes and
the common part's. It stops unless every pixel is within the limit and every swatch pixel is exact.

**Proved.**
- That check passes no picture that breaks either rule. Reading and writing PNG files, and working out
  which pixels are marked, are only tested.
- A patch's correction brings a channel within the limit, and is zero if it already was.
- A common part or an addition is only decoded if its CRC-32 is right.
- The program only reads files, makes new files and folders, and locks a folder. It replaces and
  removes nothing.

**Only tested.**
- Packing always passes that check, and a variant decodes from just its addition and the common part.
- No addition is larger than its variant stored independently, and no pack is larger than all of them
  stored independently.
- Damaged and forged files don't crash it, and an addition from another pack is refused.
- The materials that it finds are the real ones, and additions are small.
