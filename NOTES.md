# Notes

## Open questions about the spec
None.

## Rules that must always hold
1. If `pack` or `add` succeeds, every picture that I gave it comes back from the folder with no pixel further from my original than the pack's limit. The one exception is that with `--drop-hidden`, a pixel whose alpha is 0 is measured from clear black.
2. The pixels that I marked as swatches come back exactly, even clear ones with `--drop-hidden`. If I give a mask and the command succeeds, the mask marked something.
3. In each addition that `pack` or `add` makes, fully opaque pixels stay fully opaque, and fully clear ones stay fully clear, at any limit. One that's already there needn't meet this.
4. A picture that I unpack has its own original's color chunks, and no others.
5. The common part and one addition are all that I need to get that variant.
6. Sharing never costs me bytes. No addition, from `pack` or `add`, is larger than that variant stored independently with the same options, and no pack is larger than all of them stored that way.
7. What all my variants have in common is downloaded once. Among six or more, a single one that differs at a logo or backdrop pays for that alone. Where a common part wouldn't save its own size, rule 6 comes first, and `add` shares only what the common part already holds.
8. At any limit and number of variants, no addition from `pack` is over twice what `add` would make of that picture for the same pack.
9. A damaged file, or an addition from another pack, is refused. I never get a wrong picture or a crash.
10. No command changes or removes a file, so I never lose an original, a finished pack or a byte that I've published.
11. A pack that I've published keeps decoding to exactly the same pixels.

## Other rules

### Pictures
- The pictures and the mask have to be of one size, with no side over 16,384 pixels. Anything else is refused.
- A PNG file with 16 bits a channel is refused, since it couldn't come back within the limit.
- A color chunk is ignored if it repeats its kind, or comes after the first IDAT chunk. The others are written right after IHDR, in a fixed order, and their contents aren't checked. A mask's are all ignored.
- A grayscale picture with an iCCP chunk is refused, unless that chunk is one that's ignored.
- Other metadata, including orientation, is dropped, and of an animated PNG file only the still picture is kept.
- The swatches apply to every variant.
- An alpha from 1 to 254 only has to meet the limit, so it may come back as 0 or 255.

### A pack's folder
- When names are compared for case, only ASCII letters count.
- The same pictures, in the same order and with the same options, give the same bytes from one version of the program. Another version may give others, and then refuses to repeat the run.
- `pack` refuses a folder in which one of its files, including `settings.cws`, exists with other contents, before it saves any. Repeating the run of a pack that has no settings gives it them, if the bytes are the same. `unpack`, `show` and `sample` refuse to write a file that exists.
- `settings.cws` is saved first and `common.cwc` last, so `add` refuses a pack that was interrupted.
- The swatch pixels are saved and compared even at limit 0, where they change nothing without `--drop-hidden`.
- An older pack's size is its common part's. If that's empty, it's the size of any sound addition in the folder, or with none, the first picture's. If one of those additions shares, the empty common part is refused as damaged.
- When an older pack's limit is checked, an addition counts if it decodes with the folder's common part, so a shared one from another pack doesn't. A refusal names the first by name.
- In a pack that has settings, `add` reads only the additions of the pictures that it's given, so it doesn't notice damage to the rest.

### What's shared
- A variant costs its own file's bytes. If that's the same either way, it's stored independently. The common part is charged to the pack as a whole, and is dropped if it doesn't save more than its own size.
- If the materials aren't worth sharing, the common part may hold just a logo, a backdrop or color chunks. It then has one black material. If nothing is shared, as with one picture, `common.cwc` is empty.
- The materials are found from at most 32 of the variants. Those are spread over the list, at no fixed step. The other variants get ramps for the same materials, and patches for any that only they have.
- Among six or more variants, a region of the product that differs in just one is a print, and goes in that variant's patches.
- Among two or three variants, pixels that agree are taken for chance, and patched, if they aren't in a straight run of 8 and a ramp comes within 8 levels of meeting the limit there.
- `show` draws the overlay in its own colors, in both of its pictures.
