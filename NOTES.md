# Notes

## Open questions about the spec
- **What is a "main pane", and what is its size?** Here it's each arched light, each circle and each
  lobe of a foil. Its size is the diameter of the largest disc that fits in its glass, clear of the
  bars. The three-cornered scraps between them aren't main panes, and may be smaller. A light with a
  three-lobed head is one pane, so its lobes may be smaller too.
- **How is pointedness measured?** Here 0 is a round arch and 1 an equilateral one: each arc's centre
  lies that many half-widths beyond the middle of the opening.
- **Are "leaf-shaped openings" something other than foils?** Here they're the foils, and the
  three-lobed heads of the lights.
- **When is there "no room for more"?** Here it's when no blank would hold a circle with the smallest
  pane that keeps the window symmetric. Filling some blanks takes a circle that rests on the tip of a
  light, where its two arcs end, and I count that as touching those arcs. A few take one that's held
  at only its top and its bottom. The alternative is to leave those blanks empty.
- **Should a large foil give way to more bars?** Here a circle keeps one foil, with lobes up to about
  three panes across, until it has room for a rose of foils. A rose of plain circles would fit sooner.
- **Are "mirrored openings" also the windows at mirrored places in a row?** Here they're only the
  openings within one window. In a row of five, the first and the last get different tracery, with
  different lobes, even if they're the same size. The alternative is to make such pairs match.
- **Should equal openings differ when they have no room for lights?** Here they're identical. They
  could differ in their cusps or their glass.
- **Is a limit of a thousand panes across right?** The spec has none. It keeps one window's SVG to
  about 700 MB, but it also refuses a tiny pane when thick bars would keep the picture small, and it
  doesn't limit a row. The alternative is to write the SVG as it's drawn, and limit the pieces.

## Rules that must always hold
1. Every circle touches the arcs that support it, and crosses no arc.
2. An opening is subdivided only if all the main panes that result are at least my smallest pane.
3. Mirrored openings are mirror images, with exactly the same number of lobes.
4. The bars are thinner at each level.
5. Each window fits the width, height and pointedness that I gave, and its curves are true arcs.
   Each level's tracery stays inside the opening that it subdivides.
6. The windows in a row are related but not identical, and the same command draws the same row.
7. The windows stand apart on one sill line, in the order that I gave, and none is cut off.
8. Subdividing goes on until the bars leave no room for more. No blank above the lights or in a rose
   would hold another pane, either on the axis or as one of a mirrored pair, and no opening is left
   whole while a foil or a three-lobed head would fit.

## Other rules
- It's the centre lines of the bars that touch, so tangent bars merge into one piece of stone.
- A circle rests on the tip of a light only where there's no room for one between smooth edges.
- A circle touches three supports, unless the only room is on an arch's axis, where it may be wedged
  between what's above it and what's below.
- Foils and three-lobed heads are never subdivided, and the scraps behind their cusps stay blank.
- The frame stands outside the opening, and is the main bars' thickness divided by 0.6.
- Each level adds its own bar around the opening that it subdivides, so a main mullion is a bundle
  that's thicker than `--bar`.
- An arch gets two or three lights only if a circle fits above them too. If it's too tight for its
  style's lights, it gets two that are lower and blunter, or higher and sharper. Failing that, it gets a
  three-lobed head, if a pane still fits on its sill and the cusps leave a bar's width between them.
- A circle becomes a rose if each petal can hold a foil. Otherwise it gets a foil, with fewer lobes
  if it needs them, or stays plain. The foils around a rose's hub each point a lobe away from it.
- An opening with no room for lights and a circle is still drawn, even if it's smaller than `--pane`.
  Equal openings of that kind look identical.
- An opening that's lower than its own arch is refused, and so is a length outside 0.000001 to
  1000000000.
- A length that's within a billionth of the smallest pane, or of its arch's height, counts as reaching
  it. So does a pane that's that close to a thousandth of the width.
- A window's design depends on the seed and its position in the row, so adding one at the end leaves
  the others as they were.
