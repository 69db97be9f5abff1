# tracery

Draws a row of related Gothic windows as an SVG. Each opening is subdivided into smaller arches
(lights), tangent circles, roses and foils, with thinner bars at each level, until the bars leave no
room for another useful pane. Every curve is a true circular arc.

    stet build -o tracery
    ./tracery --bar 6 --pane 14 200x480:1.5 260x560 340x640 260x560 200x480:1.5 -o row.svg
    ./tracery --bar 0.08 --pane 0.2 --seed 7 2.4x5.6 2.4x5.6 2.4x5.6 > nave.svg

Give every length in one unit of your choice. The SVG's coordinates are in that unit, and Chromium draws
a picture wrongly if it's more than about 33 million of them across or high.

| Argument | Meaning |
|-|-|
| `WIDTHxHEIGHT:POINTEDNESS` | An opening, measured inside its frame, from the sill to the apex. Pointedness runs from 0 (round) through 1 (equilateral, if it's left out) to 10 |
| `--bar` | The thickness of the main bars. Each further level is 0.6 times as thick |
| `--pane` | The smallest useful pane: the diameter of a disc that every light, circle and lobe of a foil has to hold. It has to be at least a thousandth of each width |
| `--seed` | Chooses another family of designs |
| `-o` | The file to save, in place of printing |

It exits with 2 for a bad argument, and with 1 if the picture can't be written. The whole picture is
built in memory, which takes twice its size: up to 1.4 GB for each window at the smallest `--pane`.

## How sure it is
**Proved,** of the design. No proof reaches the SVG that it's turned into.
- Every opening has a twin at its mirrored position, turned the mirrored way, with the same outline
  and so the same number of lobes. That holds across a window, and across each nested arch before it's
  moved into place. That an outline is itself drawn symmetric is only tested.
- Every light, circle and foil that subdividing makes has a pane of at least `--pane`, less a billionth
  for rounding, as the program measures panes. That measuring is only tested.
- The main bars are `--bar` thick, the bars of one level are all alike, and those of a deeper level
  are thinner. This relies on a check at run time that no bar is under 1e-50.
- The step that subdivides one opening never leaves it whole while a trefoil would fit, or a three-lobed
  head with a bar's width between its cusps, as the program measures their panes. That it's applied to
  every opening, and adds all the lights and circles that fit, is only tested.

**Checked on every call:** each circle of a finished window, including a rose's hub and petals, lies in
its opening and outside the lights and circles beside it, crosses none of them, and touches them at
three points or more, to within a hundred-millionth of the opening's radius. On an arch's axis, its top
and its bottom are enough. If one didn't, the program would stop with a panic and write nothing. It's
proved that no design skips this check. The check's own geometry is only tested, and so is that designs
pass it.

**Only tested:**
- test/measure.py reads the written SVG for 500 random rows, with geometry of its own. It measures the
  circles, the mirroring, the panes and the bars again, and checks that:
  - no blank above the lights or in a rose would hold another pane, to within a hundredth of a pane
    and its bar, and no opening is left simpler than it has room for. A plain light has no room for
    a three-lobed head. A light whose legs are as long as its width has lights of its own whenever two
    would fit across it, but a lower one only has to if it's as wide as four panes with their bars
  - each window has the size that was asked for, and each level stays inside its opening
  - lobes touch the circle or arch around them, and the foils in a rose point outward
  - the windows stand apart, in order, on one sill line, and the picture holds them all
  - the stone shows in front of the glass, and the glass in front of the wall
  - the windows of a row share the foils of their third level, for four seeds
- Equal openings either all get lights or none do. Those with lights get different windows, and the
  same command draws the same row.
- A change of unit changes neither what's accepted nor how many pieces are drawn, even at a limit.

## The code
In src/, `tangent` solves for one circle, `gap` fills a gap with them, `division` subdivides one
opening, and `tracery` nests and mirrors the divisions. `inspection` checks the finished circles.
`style` varies the windows of a row, and `path`, `glass` and `svg` draw them. NOTES.md has the rules,
and the readings of the spec.
