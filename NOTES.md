# Notes

## Open questions about the spec
- **What is the error limit a limit on?** Taken as the largest difference in any one of a pixel's red, green, blue and alpha, in levels from 0 to 255.
- **How are swatch pixels marked?** By rectangles on the command line, or by a mask picture. The marks apply to every variant.
- **What does a variant "cost"?** Its own file's bytes. The common part is charged to the pack as a whole, and is dropped if it doesn't save more than its own size.
- **Who decodes on the page?** The spec asks for a command, so there's no decoder for a browser.

## Rules that must always hold
1. No pixel of a picture that I unpack is further from my original than the limit that I chose.
2. The pixels that I marked as swatches come back exactly.
3. The common part and one addition are all that I need to get that variant.
4. Sharing never costs me bytes: no addition is larger than that variant stored independently, and no pack is larger than all of them stored independently.
5. A damaged file, or an addition from another pack, is refused. I never get a wrong picture or a crash.
6. I never lose an original or a finished pack to this command.
