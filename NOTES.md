# Notes

## Open questions about the spec
- **What is a "main pane", and what is its size?** Here it's each arched light, each circle and each
  lobe of a foil. Its size is the diameter of the largest disc that fits in its glass, clear of the
  bars. The three-cornered scraps between them aren't main panes, and may be smaller.
- **How is pointedness measured?** Here 0 is a round arch and 1 an equilateral one: each arc's centre
  lies that many half-widths beyond the middle of the opening.
- **Are "leaf-shaped openings" something other than foils?** Here they're the foils, and the
  three-lobed heads of the lights.

## Rules that must always hold
1. Every circle touches the arcs that support it, and crosses no arc.
2. An opening is subdivided only if all the main panes that result are at least my smallest pane.
3. Mirrored openings have exactly the same number of lobes.
4. The bars are thinner at each level.
5. Each window fits the width, height and pointedness that I gave, and its curves are true arcs.
6. The windows in a row are related but not identical, and the same command draws the same row.
