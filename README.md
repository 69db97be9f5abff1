# tracery

Draws a row of related Gothic windows as an SVG. Each opening is subdivided into smaller arches
(lights), tangent circles, roses and foils, with thinner bars at each level, until the bars leave no
room for another useful pane. Every curve is a true circular arc. It can also write a cutting drawing at
true size, or a list of the gels to put behind the holes.

    stet build -o tracery
    ./tracery --bar 6 --pane 14 200x480:1.5 260x560 340x640 260x560 200x480:1.5 -o row.svg
    ./tracery --bar 0.08 --pane 0.2 --seed 7 2.4x5.6 2.4x5.6 2.4x5.6 > nave.svg
    ./tracery --bar 50 --min-bar 15 --pane 150 --seed 3 2400x4600 -o plywood.svg
    ./tracery --cut --unit mm --cutter 6 --bar 40 --pane 380 900x2100 -o cut.svg
    ./tracery --list --unit m --scale 1:25 --bar 0.06 --pane 0.3 1.2x3 -o gels.csv

Give every length in one unit of your choice. The SVG's coordinates are in that unit, and Chromium draws
a picture wrongly if it's more than about 33 million of them across or high.

| Argument | Meaning |
|-|-|
| `WIDTHxHEIGHT:POINTEDNESS` | An opening, measured inside its frame, from the sill to the apex. Pointedness runs from 0 (round) through 1 (equilateral, if it's left out) to 10 |
| `--bar` | The thickness of the main bars. Each further level is 0.6 times as thick, unless `--min-bar` thickens it |
| `--min-bar` | The least thickness for a bar, in your unit before any scaling. It can be as thick as `--bar` |
| `--pane` | The smallest useful pane: the diameter of a disc that every light, circle and lobe of a foil has to hold. It has to be at least a thousandth of each width |
| `--seed` | Chooses another family of designs |
| `--unit` | What the lengths are in: `mm`, `cm`, `m`, `in` or `ft`. The SVG then states its size as cut, so it prints true |
| `--scale N` or `--scale 1:N` | Makes the piece at 1:N. N runs from 1 (the default) to 1000, and needn't be whole. It needs `--unit` |
| `--cut` | Writes the cutting drawing in place of the picture. It needs `--unit` |
| `--list` | Writes the list of gels in place of the picture. It needs `--unit`, and can't go with `--cut` |
| `--cutter` | The real cutter's diameter, for `--cut` or `--list`. It's in your unit, and is never scaled. It can be as wide as `--pane` as cut, and is a tenth of that if it's left out |
| `-o` | The file to save, in place of printing |

It exits with 2 for a bad argument, and with 1 if the output can't be written. The whole SVG is
built in memory, which takes twice its size: allow 2 GB for each window at the smallest `--pane`, and
2.5 GB for each in a cutting drawing.

## Warnings
Each warning is one line on standard error, and windows count from 1. The command still writes all its
output, and exits with 0. The warnings follow the output, in the windows' order. A command that's refused,
or can't write its output, gives none.

With `--cut` or `--list`, you're told of each window that has no hole. Check its unit, and the cutter.

    tracery: window 2 stays solid: the cutter doesn't fit its opening

With the picture, `--cut` and `--list` alike, you're told of each window that's identical to an earlier
one, and the earliest is named. Two are identical if the picture draws them with exactly the same shapes,
wherever they stand. If a window has both warnings, this one is second.

    tracery: window 3 is identical to window 1: try a smaller --pane

Equal openings with lights get different windows, but there's a limit: near the largest `--pane` that
allows lights, they differ very little, or not at all. Above it, they're identical. Windows that differ by
only a hair get no warning.

## A least thickness
With `--min-bar`, bars that would be thinner are made that thick, in the picture, the cutting drawing and
the list. The others and the frame stay as they are. Panes are measured clear of the thickened bars, so an
opening may get simpler tracery, or none.

The bars are still thinner at each level, so the first level that's `--min-bar` thick is the last. The
plywood window above has bars of 50, 30, 18 and 15. With `--min-bar 20` it has 50, 30 and 20, and with
`--min-bar 50` only its main bars.

The picture gives a bar's thickness to five digits, or to twelve if the bar is thickened or five would put
it under `--min-bar`.

## Cutting
"As cut" means after scaling, in millimetres for a metric unit and otherwise in inches. A hole is a
connected patch where the picture shows glass, scraps included. One that can't hold a disc as wide as the
cutter stays solid, and is neither drawn nor listed. The others keep their whole shape, sharp corners too.

In the cutting drawing, each window is a group of class `window`, in the same place as in the picture. It
has a path of class `hole` for each hole, and then one of class `edge` around the frame and the sill. The
holes' numbers are in blue, in a group of class `numbers`, which you can hide before you cut.

The list has the line `window,hole,glass,x,top,width,height`, and then one for each hole. The figures are
those of the smallest upright rectangle around the hole, as cut: how far its middle is right of the
window's axis, how far its top is above the opening's bottom, and its size. They have one decimal in
millimetres and two in inches. A window's holes are numbered by highest `top`, and then by lowest `x`.

## How sure it is
**Proved,** of the design and its holes. The proofs take the program's own word for the size of a pane or
a hole. That measuring is only tested, and so are reading your arguments and writing the SVG or the list.
A size may fall short of its limit by a billionth, for rounding.
- Every opening has a twin at its mirrored position, with the same outline and so the same number of
  lobes. That holds across a window, and across each nested arch. That twins are drawn as mirror images
  is only tested.
- Every light, circle and lobe of a foil that subdividing makes has a pane of at least `--pane`.
- The main bars are `--bar` thick. Each further level is thinner: 0.6 times the one above, or exactly
  `--min-bar` if that would be too thin. This relies on a check at run time that no bar is under 1e-50.
- No bar of the design is thinner than `--min-bar`, and the frame keeps its thickness. That the bars are
  cut that thick is only tested, and so is that the output is unchanged where none was drawn too thin. Where
  two bars only just overlap, the joint between them can be much narrower than `--min-bar`.
- An opening that's tried for tracery gets some if a trefoil would fit, or a three-lobed head with a bar's
  width between its cusps. That every opening whose bar is thicker than `--min-bar` is tried, and gets
  all the lights and circles that fit, is only tested.
- Every hole holds the cutter, and no patch of glass is passed over as too small if it holds the cutter.
  Finding the patches and gathering all their holes are only tested. So is working out the cutter's size
  from `--cutter`, `--scale` and `--pane`.
- A cutter that's no wider than `--pane` as cut is accepted, and no main pane is left solid as too small
  for the cutter. That a wider cutter is refused is only tested, and so is that each lobe is cut when
  thick bars part a foil.
- Every hole of a window has a twin with the same glass and figures but for the sign of `x`. A hole on
  the axis is its own twin. The holes are in order of `top` and then `x`. That the figures are right is
  only tested.
- Given which windows have no hole and which have the same shapes, each warning that's due is made once, in
  order, and names the earliest identical window. No other is made. Finding those windows is only tested,
  and so is printing the warnings.

**Checked on every call:** each circle of a finished window, including a rose's hub and petals, lies in
its opening and outside the lights and circles beside it, crosses none of them, and touches them at
three points or more, to within a hundred-millionth of the opening's radius. On an arch's axis, its top
and its bottom are enough. If one didn't, the program would stop with a panic and write nothing. It's
proved that no design skips this check. The check's own geometry is only tested, and so is that designs
pass it.

**Only tested:**
- test/picture.py reads the written SVG for 700 random rows, 200 of them with `--min-bar`, with geometry
  of its own. It measures the circles, the mirroring, the panes and the bars again, and checks that:
  - no blank above the lights or in a rose would hold another pane, to within a hundredth of a pane
    and its bar, and no opening is left simpler than it has room for. A plain light has no room for
    a three-lobed head. A light whose legs are as long as its width has lights of its own whenever two
    would fit across it, but a lower one only has to if it's as wide as four panes with their bars
  - no bar is thinner than `--min-bar`, an opening whose bar is that thick is left whole, and a row that
    drew no thinner bar is the same byte for byte
  - each window has the size that was asked for, and each level stays inside its opening
  - lobes touch the circle or arch around them, and the foils in a rose point outward
  - the windows stand apart, in order, on one sill line, and the picture holds them all
  - the stone shows in front of the glass, and the glass in front of the wall
  - each window with the same shapes as an earlier one is warned of, and there's no other warning
  - the windows of a row share the foils of their third level, for four seeds
- test/cutting.py compares the cutting drawing and the list with the picture for 89 rows, most of them
  random, with geometry of its own. It checks that:
  - each outline is closed, doesn't cross itself, and follows the edge of the picture's stone at every
    point that it samples, to a thousandth of the bar or the pane. No two holes share a patch of glass
  - with a very fine cutter, the glass that it samples along each bar is all in holes
  - in the 25 rows with `--min-bar`, the stone is at least that thick behind each point that it samples
  - a wider cutter leaves just the holes that hold it, to within about a hundredth, with the same bounds
  - each line of the list has its hole's glass and figures, and each number fits in its hole
  - the stated size is right, and the windows are where the picture has them
- In random rows, the picture, the cutting drawing and the list give exactly the warnings that their output
  calls for.
- The picture doesn't round a bar to under `--min-bar`.
- `--scale 1:N` does just what `--scale N` does.
- With bars too thin to measure, the holes' areas add up to the opening's.
- Equal openings either all get lights or none do. Those with lights get different windows, short of
  the limit under "Warnings", and the same command draws the same row.
- A change of unit changes neither what's accepted nor how many pieces are drawn, even at a limit.

## The code
In src/, `tangent` solves for one circle, `gap` fills a gap with them, `division` subdivides one
opening, and `tracery` nests and mirrors the divisions. `inspection` checks the finished circles.
`style` varies the windows of a row, `sheet` lays them out, and `path`, `glass` and `svg` draw them.

For cutting, `pane`, `scrap` and `spandrel` work out each `patch` of glass: inside an opening, behind a
cusp, and between lights and circles. `hole` gathers those that the cutter fits, `gels` measures and lists
them at a `scale`, and `drawing` draws them. `warning` finds the solid and the identical windows. NOTES.md
has the rules, and the readings of the spec.
