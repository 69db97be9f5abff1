# tracery

Draws a row of related Gothic windows as an SVG. Each opening is subdivided into smaller arches
(lights), tangent circles, roses and foils, with thinner bars at each level, until the bars leave no
room for another useful pane. Every curve is a true circular arc.

    stet build -o tracery
    ./tracery --bar 6 --pane 14 200x480:1.5 260x560 340x640 260x560 200x480:1.5 -o row.svg
    ./tracery --bar 0.08 --pane 0.2 --seed 7 2.4x5.6 2.4x5.6 2.4x5.6 > nave.svg

Give every length in one unit of your choice. The SVG's coordinates are in that unit.

| Argument | Meaning |
|-|-|
| `WIDTHxHEIGHT:POINTEDNESS` | An opening, measured inside its frame, from the sill to the apex. Pointedness runs from 0 (round) through 1 (equilateral, if it's left out) to 10 |
| `--bar` | The thickness of the main bars. Each further level is 0.6 times as thick |
| `--pane` | The smallest useful pane: the diameter of a disc that every light, circle and lobe of a foil has to hold. It has to be at least a thousandth of each width |
| `--seed` | Chooses another family of designs |
| `-o` | The file to save, in place of printing |

It exits with 2 for a bad argument, and with 1 if the picture can't be written.

## How sure it is
**Proved,** of the design, before it's turned into SVG:
- Every opening has a twin at its mirrored position, with the same outline and so the same number of
  lobes. That holds across a window, and across each arch that's nested in it.
- Every light, circle and foil that subdividing makes has a pane of at least `--pane`, as the program
  measures panes. That measuring is only tested.

**Checked on every call:** a circle that's solved for is kept only if it touches three edges of its gap
and crosses none of them, to within a billionth of the edge's radius.

**Only tested:**
- test/measure.py reads the written SVG for random rows, with geometry of its own. It checks that every
  circle, including a rose's hub and petals, touches three supports and crosses nothing; that panes
  are large enough; that mirrored lobes match; that bars get thinner; that each window has the size
  that was asked for; and that no large blank is left on the axis of an arch.
- Equal openings with room for tracery get different windows, and the same command draws the same row.

## The code
In src/, `tangent` solves for one circle, `gap` fills a gap with them, `division` subdivides one
opening, and `tracery` nests and mirrors the divisions. `style` varies the windows of a row, and
`path`, `glass` and `svg` draw them. NOTES.md has the rules, and the readings of the spec.
