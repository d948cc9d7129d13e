# Notes

## Open questions about the spec
None.

## Rules that must always hold
1. No pixel of a picture that I unpack is further from my original than the limit that I chose. The one exception is that with `--drop-hidden`, a pixel whose alpha is 0 is measured from clear black. Every other pixel is still measured from my original.
2. The pixels that I marked as swatches come back exactly, even clear ones with `--drop-hidden`.
3. The common part and one addition are all that I need to get that variant.
4. Sharing never costs me bytes: no addition is larger than that variant stored independently, and no pack is larger than all of them stored independently.
5. A damaged file, or an addition from another pack, is refused. I never get a wrong picture or a crash.
6. I never lose an original or a finished pack to this command.
7. A pack that I've published keeps decoding to exactly the same pixels.
8. If I give a mask and `pack` succeeds, the mask marked something.
9. A picture that I unpack has its own original's color chunks, and no others.
10. What all my variants have in common is downloaded once. Where a common part wouldn't save its own size, rule 4 comes first, and `add` shares only what the common part already holds.
11. Adding a colorway changes no byte that I've already published.
12. If `add` succeeds, every picture that I gave it comes back from the folder within the pack's own limit, as rule 1 measures it, with its swatches exact. One that's already there needn't meet rule 14.
13. An added colorway is never larger than it would be stored independently.
14. In a new addition, from `pack` or `add`, fully opaque pixels stay fully opaque, and fully clear ones stay fully clear, at any limit.
15. At any limit and number of variants, no addition from `pack` is over twice what `add` would make of that picture for the same pack.
16. Among six or more variants, a single one that differs at a logo or backdrop pays for that alone.

## Other rules
- The pictures and the mask have to be of one size, with no side over 16,384 pixels. Anything else is refused.
- A PNG file with 16 bits a channel is refused, since it couldn't come back within the limit.
- A color chunk is ignored if it repeats its kind, or comes after the first IDAT chunk. The others are written right after IHDR, in a fixed order, and their contents aren't checked. A mask's are all ignored.
- A grayscale picture with an iCCP chunk is refused, unless that chunk is one that's ignored.
- Other metadata, including orientation, is dropped, and of an animated PNG file only the still picture is kept.
- The swatches apply to every variant.
- An alpha from 1 to 254 only has to meet the limit, so it may come back as 0 or 255.
- Without `--drop-hidden`, the color of a fully transparent pixel meets the limit too.
- With it, the report, the common part and the additions are those of pictures that were blanked by hand, apart from swatches. "Stored independently" in rules 4 and 13 then means with the option too.
- `--drop-hidden` is one of a pack's settings, even if no picture had a clear pixel, and is off in settings from before there was that option. `add` follows it, also in deciding what's already there.
- An addition is named after its picture's file. Two names that differ only in ASCII case are refused within one run. `add` also refuses one that differs that way from a file in the folder, but `pack` doesn't.
- The same pictures, in the same order and with the same options, give the same bytes from one version of the program. Another version may give others, and then refuses to repeat the run.
- `pack` refuses a folder in which one of its files exists with other contents, before it saves any. Repeating an interrupted run finishes it. `unpack`, `show` and `sample` refuse to write a file that exists.
- `settings.cws` is one of those files, so `pack` refuses a folder that has other settings, and repeating the run of a pack that has none gives it its settings, if the bytes are the same. It's saved first and `common.cwc` last, so `add` refuses a pack that was interrupted.
- An older pack's size is its common part's. If that's empty, it's the size of any sound addition in the folder, or with none, the first picture's. If one of those additions shares, the empty common part is refused as damaged.
- `pack` and `add` refuse a limit for a folder without settings that has undamaged additions, unless one of them was made with it. They name the first by name, and that one's limit. An addition counts if it decodes with the folder's common part, so a shared one from another pack doesn't, but an independent one does. With none, the limit is believed. The swatches and `--drop-hidden` aren't recorded in an addition, so they're believed unless a given picture's addition breaks them.
- Otherwise `add` reads only the additions of the pictures that it's given, so it doesn't notice damage to the rest.
- The swatch pixels are saved and compared even at limit 0, where they change nothing without `--drop-hidden`.
- A variant costs its own file's bytes. If that's the same either way, it's stored independently. The common part is charged to the pack as a whole, and is dropped if it doesn't save more than its own size.
- If the materials aren't worth sharing, the common part may hold just a logo, a backdrop or color chunks. It then has one black material. With none of those, nothing is shared.
- A plain backdrop is still a material, and so is a plain color of a logo if its soft edge would cost more to patch. Each costs every addition a ramp, which is some tens of bytes.
- Among two or three variants, pixels that agree are taken for chance, and patched, if they aren't in a straight run of 8 and a ramp comes within 8 levels of meeting the limit there.
- `show` draws the overlay in its own colors, in both of its pictures.
- If nothing is shared, as with one picture, `common.cwc` is empty.
- At most 32 materials are found, from at most 32 of the variants. Those are spread over the list, at no fixed step. The other variants get ramps for the same materials, and patches for any that only they have.
- Among six or more variants, a region that differs in just one is a print, and goes in that variant's patches. If the others all agree there, it may be a material instead, as README.md says.
- There's no decoder for browsers.
