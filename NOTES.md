# Notes

## Open questions about the spec
None.

## Rules that must always hold
1. Every circle touches the arcs that support it, and crosses no arc.
2. An opening is subdivided only if all the main panes that result are at least my smallest pane.
3. Mirrored openings are mirror images, with exactly the same number of lobes.
4. The bars are thinner at each level, so no two levels are both `--min-bar` thick.
5. Each window fits the width, height and pointedness that I gave, and its curves are true arcs.
   Each level's tracery stays inside the opening that it subdivides.
6. The windows in a row are related, and the same command draws the same row. Equal openings with lights
   get different windows, except near the largest `--pane` that allows those lights.
7. The windows stand apart on one sill line, in the order that I gave, and none is cut off.
8. Subdividing goes on until the bars leave no room for more. No blank above the lights or in a rose
   would hold another pane, either on the axis or as one of a mirrored pair, and no opening is left
   whole while a foil or a three-lobed head would fit.
9. The holes are exactly the picture's glass, less those too small for the cutter. So no bar comes out
   thinner than it's drawn, and each window's stone stays one piece.
10. Every main pane is cut, and mirrored holes are cut or left together, with the same glass and
    figures but for the sign of `x`.
11. `--unit`, `--scale`, `--cutter`, `--cut` and `--list` never change a design.
12. No bar is thinner than `--min-bar`, in the picture or in the cutting drawing.
13. A `--min-bar` that thickens nothing changes nothing, but for one figure: a bar's thickness in the
    picture, where five digits would put it under `--min-bar`.
14. I'm warned of every window that stays solid when cut, and every one that's identical to an earlier
    one, and of no other.

## Other rules
### Limits
- An opening that's lower than its own arch is refused, and so is a length outside 0.000001 to
  1000000000.
- A scale that's written as a ratio begins with exactly `1:`, so `2:50` and `1.0:25` are refused.
- A length that's within a billionth of a limit counts as meeting it. That goes for a pane against
  `--pane`, `--pane` against a thousandth of the width, an opening against its arch's height, a hole or
  `--pane` against the cutter, and a bar against `--min-bar`. Such a bar is neither refused nor thickened.

### The design
- The leaf-shaped openings are the foils, and the three-lobed heads of the lights. They're never
  subdivided, and the scraps behind their cusps stay blank.
- Each arc of an arch has its centre as many half-widths beyond the middle as its pointedness.
- Mirroring is within one window. Windows at mirrored places in a row get different tracery.
- A window's design depends on the seed and its position in the row, so adding one at the end leaves
  the others as they were.
- A circle touches three supports, unless the only room is on an arch's axis, where it may be wedged
  between what's above it and what's below. It rests on the tip of a light only where there's no room
  for one between smooth edges, and that counts as touching the light's arcs.
- An arch gets two or three lights only if a circle fits above them too. If it's too tight for its
  style's lights, it gets two that are lower and blunter, or higher and sharper. Failing that, it gets a
  three-lobed head, if a pane still fits on its sill and the cusps leave a bar's width between them.
- A circle becomes a rose if each petal can hold a foil. Otherwise it gets a foil, with fewer lobes
  if it needs them, or stays plain. The foils around a rose's hub each point a lobe away from it.
- An opening with no room for lights and a circle is still drawn, even if it's smaller than `--pane`.
  If the cutter doesn't fit in an undivided one, it stays solid, and the window has only its edge.

### Bars
- It's the centre lines of the bars that touch, so tangent bars merge into one piece of stone.
- The frame stands outside the opening, and is the main bars' thickness divided by 0.6.
- Each level adds its own bar around the opening that it subdivides, so a main mullion is a bundle
  that's thicker than `--bar`.
- A circle that's subdivided with bars of `--min-bar` gets a foil and never a rose, whose foils would
  need another level.
- A joint where two whole bars only just overlap isn't a bar, so a narrow one gets no warning. That
  goes for every such joint, whether it's where two cusps meet, where a circle passes close to a light,
  or anywhere else.
- The picture also gives twelve digits to the level above a thickened one, if it's nearly as thin, so
  that rounding keeps them apart. Whether five digits put a bar under `--min-bar` is judged exactly,
  with no allowance of a billionth.

### Cutting and warnings
- Where thick bars meet between a foil's cusps, its lobes and its middle are separate holes, and a scrap
  that's pinched shut is two.
- Around a scrap, a bar that's thinner than 2e-11 of its opening's radius is cut that thick. Rounding
  would otherwise hide where such bars join, and the stone would fall apart.
- A figure that's halfway between two that can be printed is rounded away from zero.
- The cutting drawing has the picture's size and coordinates, and one group of numbers for the whole
  row. Its line is 0.1 mm wide as cut, or a quarter of the thinnest bar if that's less.
- Windows are compared to the digits that the picture gives. So openings that differ by less than that can
  be identical, and windows whose only difference is too small to cut or to list are not.
