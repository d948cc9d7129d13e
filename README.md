# colorway

`colorway` is a command for online shops that show one product in many colors. You give it aligned
PNG pictures of the product, one for each colorway. It stores what they share just once, in a *common
part*, and gives each colorway a small *addition* of its own. A page then downloads the common part
once, and only an addition for each color that a shopper picks. The thirty sample pictures take 9 MB
as PNG files, and about 90 KB as a pack.

You don't need masks, since it finds the product's materials by grouping the pixels that change color
together. You choose how far a pixel may be off, and which pixels have to stay exact.

It hasn't been tried on real product photographs yet, and there's no decoder for browsers, so only
this command can unpack its files.

## Packing a product

From the top of this project, these commands build the program, draw thirty colorways of a sneaker,
pack them, and get one of them back. The build takes some minutes, since it runs the proofs and tests.

    stet release -o out/colorway
    out/colorway sample -o tmp/pictures
    out/colorway pack tmp/pictures/*.png -o tmp/shop --limit 3 --swatch 600,560,16,16
    out/colorway unpack tmp/shop/sneaker-05.cwa --common tmp/shop/common.cwc -o tmp/sneaker-05.png

`pack` prints each file's size and each picture's worst error. Its report ends like this:

    sneaker-29.cwa         338 bytes  shared, worst error 3
    sneaker-30.cwa       2,268 bytes  shared, worst error 3
    common.cwc          67,122 bytes  9 materials
    total               90,425 bytes  30 variants

The pack's folder now has three kinds of file.
- `common.cwc` is the common part. It has the materials' regions and shading, and any logo or backdrop
  that all the colorways have.
- `NAME.cwa` is the addition for `NAME.png`. It has a dark-to-light color ramp for each material, and
  patches wherever the ramps miss, as at a print. If sharing wouldn't make it smaller, it's stored
  whole. The report then calls it `independent`, and `unpack` needs no `--common` for it.
- `settings.cws` remembers the pictures' size and the options below, for adding colorways later. Keep
  it with the pack. Pages and `unpack` don't need it, and it's in no report or total.

These options say how close the pictures have to come back.
- `--limit` is how far any channel of any pixel may be off, in levels of 255. It's 3 by default, and
  0 is lossless. At 3 a soft shadow can show faint bands, which a lower limit removes. At any limit,
  alpha 255 comes back as 255, and alpha 0 as 0.
- `--swatch LEFT,TOP,WIDTH,HEIGHT` keeps a rectangle exact, and may be repeated.
- `--swatch-mask PNG` keeps exact each pixel that isn't black or fully transparent in that picture, so
  paint the swatches in white on black. A mask that marks nothing is refused.
- `--drop-hidden` leaves out the color under fully clear pixels, such as the backdrop of a masked
  cut-out, which every shopper would otherwise download. **This is the one exception to the limit,**
  as "Hidden color" explains below.

To see what it found, this draws the materials, the shading and any logos:

    out/colorway show tmp/shop/common.cwc -o tmp/found

No command replaces or removes a file. The program exits with 1 if it can't use a file or a swatch,
and with 2 for a wrong command line.

## Adding colorways later

`add` puts new colorways in a pack. It uses the pack's saved settings, and doesn't need the earlier
originals. This packs the first 29 samples, and then adds the last, which takes 2,530 bytes:

    out/colorway pack tmp/pictures/sneaker-[0-2]?.png -o tmp/season
    out/colorway add tmp/pictures/*.png -o tmp/season

A picture whose addition is there, and gives that picture within the settings, is left alone and
reported as `already there`. So you can give it the whole folder, or repeat an interrupted run.

**`add` finds no new materials,** so a very different colorway costs more than it would after a fresh
pack. That's likeliest in a pack of just a few, where two parts may never have differed in color. It
never costs more than it would alone, and a logo or backdrop in the common part isn't paid for again.

## What's proved, checked and tested

**Checked on every run.** Before they save anything, `pack` and `add` decode each new addition, as a
page would. They stop unless every pixel is within the limit, every swatch pixel is exact, every
alpha of 0 or 255 is kept and the color chunks are the original's. New settings are read back and
compared too. The rules below about limits, swatches, opacity, colors and saved settings hold because
of these checks. That new files always pass them is only tested.

**Proved.** The proofs start from the options and pictures once they've been read. Reading the command
line, reading and writing a PNG file's pixels and chunks, naming the files and printing the report
are only tested.
- *Limit, swatches and colors.* Each addition that `pack` saves decodes, with the common part, to its
  own picture: within the limit, with its swatches exact and with just its own color chunks. An
  independent one needs no common part. `unpack` writes only the picture that it decoded.
- *Opacity.* In each addition that `pack` or `add` makes, decoded with the pack's common part, fully
  opaque pixels are fully opaque, and fully clear ones are fully clear.
- *Hidden color.* In a pack with `--drop-hidden`, just the pixels whose alpha is 0 and that aren't
  swatches are blanked, and the other rules measure those from clear black. Every other pixel is
  measured from your original. In any other pack, nothing is blanked.
- *Which pixels are swatches.* For `pack`, they're just the ones that a rectangle covers or the mask
  marks, and a mask that marks nothing is refused.
- *A whole pack.* If `pack` succeeds, the pictures are of one size, and the common part, every
  addition and the settings have been saved, or were there already.
- *Adding.* If `add` succeeds, each picture has an addition in the folder that gives it back within
  the pack's settings. A `--limit` that you give, with or without `--drop-hidden`, matches those
  settings, or is saved if the pack has none. **That `add` matches or saves your `--swatch` and
  `--swatch-mask` too is only tested.** So are accepting an addition that's already there, and
  refusing names that clash.
- *Sharing never costs bytes.* No addition is larger than its variant stored independently, and
  `pack`'s total is never larger than all of them stored independently. That it shares whenever
  that's smaller, and that additions are small, is only tested.
- *`pack` does as well as `add`.* No addition from `pack` is over twice the size of the one that `add`
  would make of that picture, with the same common part and settings.
- *Another pack.* A shared addition, or a pack's settings, is refused unless the common part has the
  CRC-64 of the one that it was made with. An independent addition isn't tied to a pack.
- *Damage.* A common part, an addition or the settings are only decoded if the file's CRC-32 is right,
  and changing any one byte makes that wrong. Wider damage is only tested, and about one in four
  billion would pass a CRC-32. Neither checksum stops a forger, who can make a file that decodes to
  another picture.
- *No crash.* No bytes at all make the decoder of an addition, a common part, settings or a PNG file
  panic or run forever. That leaves out memory: a 49 KB addition can take 3 GB to unpack. That
  packing, adding, `show` and writing a PNG file don't panic is only tested.
- *Your files.* The program only reads files and folders, makes new ones, and locks and syncs a
  folder. It replaces and removes nothing, so adding changes no published byte.

**Only tested,** besides the jobs that are named above.
- Published packs keep decoding to exactly the same pixels. `src/format/published.tests` pins opaque,
  cut-out and lossless packs, one with an overlay and color chunks, both kinds of mixing, and
  generated cells, ramps, patches and settings.
- A logo, a backdrop or a profile that all the variants have is stored once, and an added colorway
  doesn't pay for it again. Among six or more, one that differs there pays for that alone.
- A higher limit doesn't make a pack with swatches much larger.
- `--drop-hidden` gives the bytes of pictures that were blanked by hand.
- An added colorway's bytes don't depend on what else is added, and a refused `add` saves nothing.
- After a kill, a power cut or a failing disk, none of a pack's files is half written, and a second
  run finishes it. Of two runs that would write different files of one name, one is refused. Two
  runs of `add` at once end as if one had come after the other.
- At limit 3, the materials that it finds are the real ones on twelve small samples, on generated
  ramps between two colors, and on matte renders from `test/lit_materials.py`. **That isn't true of
  glossy products, or of every run on the sample,** as "Glossy products" shows below.

## Sizes and times

These are the thirty sample pictures, on four cores. At 1200x800 they take 9 MB as PNG files, and the
first takes 51 KB if it's stored independently at limit 3.

| Pictures | Limit | Common part | Typical addition | Time to pack |
|-|-|-|-|-|
| 1200x800 | 3 | 67 KB | 0.3 KB, and up to 3.1 KB with a print | 0.6 s |
| 1200x800 | 1 | 119 KB | 1.9 KB | 1.0 s |
| 1200x800 | 0 | 163 KB | 51 KB | 1.7 s |
| 1200x800, with 3 levels of noise | 3 | 175 KB | 13 KB | 1.4 s |
| 3000x2000 | 3 | 216 KB | 0.4 KB | 2.9 s, in 0.9 GB of memory |

Noise that differs between variants can't be shared, so choose a limit above it.

## Limits and rare cases

### Higher limits and large swatches

**A higher limit usually saves bytes, but that's no promise,** since the materials are found afresh for
each limit. Flat shading that packs to 3 KB at limit 3 takes 6 KB at limit 5. Swatch pixels are exact
at any limit, so a higher one saves only on the rest. If swatches cost much, `pack` also tries the
finer shading of limits 30, 10, 3, 1 and 0, where those are below yours, and keeps the smallest pack.
That can take ten times as long. With rectangles or a mask of solid regions, expect a pack to be at
most a tenth larger than at any of those lower limits. A speckled mask costs more to describe, and one
made the pack 15% larger than a lossless one. These are the default samples:

| Swatch | Limit 0 | Limit 1 | Limit 3 | Limit 10 | Limit 20 |
|-|-|-|-|-|-|
| None | 1,777 KB | 196 KB | 88 KB | 54 KB | 43 KB |
| 128x128 pixels of the shoe | 1,777 KB | 286 KB | 217 KB | 209 KB | 207 KB |
| The whole shoe | 1,777 KB | 1,778 KB | 1,778 KB | 1,737 KB | 1,737 KB |

### Masks

A black square on white marks everything but the square, and the report doesn't show that. Apart from
`--swatch`, an option that takes a value is refused if it's given twice, so several masks have to be
merged into one.

### Hidden color

With `--drop-hidden`, each pixel whose alpha is 0 is taken as clear black, (0, 0, 0, 0). The report,
the common part and the additions are those of pictures that were blanked by hand, and `unpack` needs
no option.

For such a pixel, the limit and the worst error are measured from clear black. At limit 0,
(200, 30, 40, 0) comes back as (0, 0, 0, 0), and (200, 30, 40, 1) comes back unchanged. Swatches are
still exact, so a clear pixel that's marked as a swatch isn't blanked. Without the option, the color
of a clear pixel meets the limit too.

The option is one of the pack's settings, even if no picture had a clear pixel. `add` follows it, also
in deciding what's already there. It's off in settings from before there was such an option.

### Logos and backdrops

A logo or backdrop that's identical in all the variants that share is stored once, in the common
part, at any limit and under a swatch too. A 64x64 logo of random colors in twelve 600x400 samples
adds 8 KB to the common part, and leaves the median addition under 0.4 KB. A plain backdrop, or a
plain color with a soft edge, is still a material, so that the edge is shared. Each addition has a
ramp for it, of some tens of bytes.

Among six or more variants, a single one that differs at the logo or backdrop pays for that alone,
wherever it's listed. So do several that differ at different pixels. If it only recolors the region,
that may become a material instead, where the pack and its additions are both smaller that way.
**Where two or more differ at the same pixels, or one among five or fewer, every variant may patch
them.** With two plain logos among ten, the median addition is 7 KB. To avoid that, pack the usual
colorways, and `add` the odd ones. What's only nearly identical may be patched in each too. That
includes the pixels where a many-colored logo or backdrop fades into the product.

### Color profiles

Each picture keeps its own color chunks (iCCP, sRGB, gAMA, cHRM and cICP), and its levels are never
converted. A chunk is stored once, in the common part, if more than half of the colorways that this
part is learned from have it. Those can leave out grainy or unlike ones, so a chunk that seven of
twelve have may still be paid for by each. If they all have the same ones, a shared addition doesn't
grow at all. Any other chunk is in its variant's addition, as all of an independent variant's are.

### Glossy products

It finds the real materials only where each has one shade at each pixel, as a matte surface does, or
the sample, whose shine follows its shading. A highlight that moves apart from the shading splits one
material into several, up to the most that it allows, which is 32. Even a faint one does. The limit
and the swatches still hold, but the files grow, and `show` no longer draws the product's parts. These
are thirty 240x160 renders with 8 materials, at limit 3:

| Each highlight's light, as a share of white | Materials found | Common part | An addition | That variant alone |
|-|-|-|-|-|
| None | 8 | 2.0 KB | 0.1 KB | 3.5 KB |
| 1% | 11 | 2.3 KB | 0.2 KB | 3.6 KB |
| 30% | 22 | 4.5 KB | 0.7 KB | 5.9 KB |

Other glossy renders of 8 materials have reached 32. Soft edges add materials too: 6 that were blended
over six pixels gave 28. So do noise, a low limit and a larger picture: the sample's 9 parts give 9
materials in the first row of the table under "Sizes and times", and 11 to 14 in the others.

### What `add` refuses

It refuses, and saves nothing, if a picture's addition is there but doesn't give that picture, if a
picture is of another size, or if the common part or the settings are damaged or don't belong together.

You may give it `--limit`, with any `--swatch`, `--swatch-mask` and `--drop-hidden`, which all need
`--limit`. They then have to match the saved settings in full.

### Names and links

Both `pack` and `add` refuse two pictures whose names differ only in case. `add` also compares them
with the folder's files, but `pack` doesn't. So a second `pack` can save `red.cwa` beside `Red.cwa`,
and `add` then refuses both names.

`add` refuses a `common.cwc` that's a link out of the pack's folder. In a folder without settings, an
addition that's such a link, or a dangling one, can stop `add` and `pack`.

### Older packs

An older pack has no `settings.cws`, so give `add` the options that it was packed with, including
`--limit`. They're then saved as its settings.

**Its limit is checked.** If it has undamaged additions, and none was made with that `--limit`, `add`
refuses, and names one with its limit. With no undamaged addition, the limit is believed. `pack` makes
the same check in any folder that has no `settings.cws`. An independent addition that was copied in
from another pack counts too, so its limit would be accepted.

It's proved that both commands make that comparison before they save anything. That they find the
additions, read their limits correctly and accept a right limit is only tested, and so is finding an
older pack's size.

**Its swatches and `--drop-hidden` are believed,** unless a given picture's addition breaks them. If
you forget one, it's missing from the saved settings too, until you remove `settings.cws`.

A pack that an earlier version published may have opaque pixels that come back slightly see-through.
Its additions still count as `already there`. If its common part has such a logo or backdrop, each new
addition corrects that, which took 80 bytes for a 64x64 logo, and 700 for a 600x400 photograph.

## How it works

- `src/main.stet` reads the command line. `src/packing.stet` is the `pack` command, `src/adding.stet`
  is `add`, and `src/folder.stet` has what both know about a pack's folder and its settings.
- `src/packer.stet` has the promises about a pack, and the check that decodes each new addition.
  `src/search.stet` tries common parts, one step at a time, and `src/plan.stet` decides what's shared.
- `src/learn` finds the materials. A pixel's colors in all the variants make one point, and a
  material's points lie along a curve. Curves are grown from seeds, and each pixel gets a place on
  one, or at a smooth edge, a mix of two. Pixels that are the same in every variant, or in all but
  one of six or more, and that no ramp paints well enough, go in an overlay that's laid over the
  ramps. An added colorway's ramps are fitted to the finished common part, and then tuned to leave
  the fewest pixels to patch. `pack` tries that for each variant too, and keeps the smaller addition.
  The top of `src/learn/learn.stet` explains the words that this code uses.
- `src/format` has the three kinds of file. One description of each serves for writing and reading.
  A file is of the second version only if it has color chunks or an overlay, or is settings with
  `--drop-hidden`. A program from before those refuses it.
- `src/hidden.stet` blanks clear pixels before they're packed, and `src/png` reads and writes pictures.
- Each file's tests are beside it, in a `.tests` file, and `src/test_pictures.tests` draws the pictures
  that they share. The scripts in `test/` try the built program.
