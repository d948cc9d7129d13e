# Reviews

## 2027-01-09, at c4b285c

Four bugs, none of which gave a wrong pixel, a panic or a lost file.

**Tried,** with the built program:
- 4,000 generated packs, through `pack`, `add`, `unpack` and `show`: 2 to 70 variants, limits from 0
  to 255, swatches, masks, cut-outs, color chunks, twins and strays, half as older packs. Up to three
  variants of each were checked from Python, for the limit, swatches, chunks, report and size.
- Logos, five kinds of backdrop, flat colors, heavy grain, 999 variants, and 16384x16384 (two
  pictures packed in 157 s and 8.9 GB).
- Odd names, links, pipes, cut and changed files, two runs of `add` at once, and a killed `pack`.
- No real photographs, since there were none to try.

### Bugs, worst first

1. **At limit 0, every flat-colored variant past 32 gets an addition 70 to 250 times too large.**
   - Input: 64 opaque 600x400 pictures, each with four random colors, where pixel (x, y) has color
     number `(x + y) // 20 % 4`. Run `pack *.png -o shop --limit 0`.
   - Right: about 5 KB in all, since SPEC.md promises a small addition for each color, and these
     have no print or noise. Packing 32 and adding the other 32 takes 4,897 bytes.
   - Got: 682,160 bytes. Half of the additions take 89 to 125 bytes, and the rest 8 to 30 KB. With 33
     pictures, one takes 16 KB. Two other flat patterns did the same, at 13 and 41 times the total.
     Limits 1 and 3 were fine.
2. **One addition from another pack lets `add` lower an older pack's quality for good.**
   - Input: pack six 120-wide samples into `old` at limit 1, and remove its `settings.cws`. Pack one
     60-wide sample alone at limit 9, and copy its addition to `old/thumb.cwa`. Then run
     `add sneaker-07.png -o old --limit 9`.
   - Right: exit 1 and nothing saved, as happens without `thumb.cwa`. NOTES.md says that an addition
     from another pack doesn't count, and this one isn't even of the pack's size.
   - Got: exit 0, a worst error of 9, and limit 9 saved as the pack's. `--limit 1` is then refused.
3. **A profile that most colorways have is paid for by each, if some of those are grainy.**
   - Input: twelve 300-wide samples. Give the first five and the last two the same 20 KB iCCP chunk,
     and add up to 12 levels of noise to the last two. Pack them with the defaults.
   - Right: README.md says that a chunk that more than half have is stored once. Seven of twelve have
     it, and without the noise it's in the common part, and the first five take 202 to 695 bytes.
   - Got: all twelve are shared, but the common part has no profile, and those five take 20 KB each.
4. **A second `pack` saves a name that differs only in case from one in the folder.**
   - Input: `pack Red.png blue.png -o shop`, rename `Red.png` to `red.png`, and pack them again.
   - Right: a refusal, as NOTES.md says of two such names, and as `add` gives.
   - Got: exit 0, with both `Red.cwa` and `red.cwa` in the folder. `add` then refuses that picture, so
     it can no longer be given the whole folder of pictures.

### For the owner to decide

- **Should `pack` check an older pack's limit, as `add` does?** Pack one picture at limit 0, and
  remove `settings.cws`. `add` refuses limit 3 there, but `pack other.png` into that folder succeeds
  and saves limit 3, and `add --limit 0` is refused from then on. It can happen where nothing is
  shared.
- **Should a forgotten `--swatch` be believed for an older pack?** One `add new.png --limit 3` saved
  settings with no swatches, without a warning. The right options were then refused, and the next
  colorway had 205 of its 256 swatch pixels off. Removing `settings.cws` by hand is the only way back.
  A wrong `--drop-hidden` is believed too. NOTES.md names both gaps.
- **Should an opaque picture come back opaque?** An opaque sample that's stored independently comes
  back with alpha 252 at every pixel at the default limit, and 246 at limit 20. In a shared one, just
  the tiles of its logo did. That's within the limit, but the page shows through.
- **Should `add` follow a link out of the pack's folder?** If `common.cwc` or an older pack's addition
  is such a link, it says "access is denied", with advice about package.stet. `unpack` follows it. A
  dangling link named `*.cwa` also stops `add` for an older pack. All of these exit with 1.

## 2027-01-09, second review, at 2bfc0ff

Two more bugs, both in the size of a pack. Neither gave a wrong pixel, a panic or a lost file.

**Tried,** with the built program, where the first review hadn't looked:
- 900 rendered scenes and 1,050 flat patterns, comparing each addition from `pack` with the one that
  `add` makes of the same picture. Also large swatches, repeated pictures, blank, mirrored or shifted
  ones among the colorways, JPEG noise, and recolored icons and one small photograph.
- 7,500 tiny packs of extreme levels and limits, 16384x1, 1x16384, and 4,995 variants.
- 4,952 PNG files from other programs, at limit 0. Each that it accepted came back as Go's decoder
  reads it, and it refused only 16-bit and invalid ones.
- 80 packs gave the same bytes on 1, 3 and 4 cores, from a debug and a release build, and from the
  program at 0bb7903 (rule 14). Packs from the program at efd0868 decoded as before (rule 7), and
  could be added to.
- A write that fails midway, few file handles, odd output paths, and names that aren't UTF-8.
- Still no real photographs of colorways.

### Bugs, worst first

1. **At the default limit, thirty colorways with flat shading can pack 58 times too large.**
   - Input: thirty opaque 600x400 pictures, numbered `v` from 0, each with two materials in two
     shades. At pixel (x, y), let `n = 2 * v + x // 300` and `s = 5 - (x + y) // 20 % 2`. Red, green
     and blue are `(m * n % 256) * s // 5`, for `m` of 17, 43 and 61. Run `pack *.png -o shop`.
   - Right: about 3.3 KB, since SPEC.md promises a small addition for each color, and these have no
     print, noise or gloss. Packing the first two and adding the other 28 takes 3,298 bytes.
   - Got: 190,177 bytes. The additions take 2.4 to 9.9 KB, and 14 are independent. Copies of the same
     pictures, given to `add` for that very pack, all share and take 38 to 50 bytes.
   - Seven of ten choices of `m` were 3 to 58 times too large, and it happens with as few as four
     variants. So unlike the first review's bug 1, it needs neither limit 0 nor more than 32. That
     bug also shows at limit 3 with such shading: 64 pictures took 27 KB in place of 8.7 KB.
2. **With a large swatch, a higher limit makes a pack larger, even than a lossless one.**
   - Input: `sample -o pictures`, and then `pack pictures/*.png -o shop --swatch 60,200,1080,480`,
     which keeps the shoe exact and leaves the limit to the backdrop. A mask of the shoe does the same.
   - Right: at most about 1,798,762 bytes. That's what `--limit 0` takes, and those files meet every
     limit and swatch. Someone who allows more error does so to save bytes.
   - Got: 3,173,849 bytes at the default limit, and 4,058,852 at limit 10, where the common part has
     just one material. The median addition goes from 50 KB to 102 KB and 128 KB. Nothing warns of it.
   - A 128x128 swatch at 400,440 also turns the limit around: the median addition is 6 KB at limit 3
     and 16 KB at limit 20. A 16x16 one costs little.

Mending either changes the bytes that `pack` writes, which rule 14 in NOTES.md forbids.

### For the owner to decide

- **Should one odd colorway make all the others pay for their logo?** Paste one 64x64 block of random
  colors at 260,200 in the thirty 600-wide samples, and paint it plain red in just the last. The median
  addition goes from 311 bytes to 6,747, and the pack from 49 KB to 236 KB. Packing 29 and adding the
  last takes 50 KB. On a photographic backdrop, one picture whose red was off by one level took a pack
  from 157 KB to 986 KB. README.md allows this, for what's "only in some variants". But NOTES.md says
  that a region that differs in just one "goes in that variant's patches", so one of them has to give.
- **Should `pack` report how many pixels a mask marked?** A black square painted on white marks
  everything but the square, as README.md says. `pack` succeeded, and 216 of the 400 painted pixels
  came back changed. Nothing in the report shows that the mask was the wrong way round.

## 2027-01-09, what has been mended since

The first review's bug 1 and both of the second's are mended. So are three of the owner's questions:
opaque pictures come back opaque, `pack` checks an older pack's limit, and one odd colorway pays for
its logo alone. The owner has accepted the rest, and README.md gives each as a limit.
