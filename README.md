# tracery

This command designs a row of Gothic windows for a stage set, so that they look related without being
identical. You give the size of each opening in the wall. It fills each one with tracery, which is a pattern
of stone bars and coloured glass, and draws the row as an SVG made of true circular arcs. To build the
windows, you can also get a cutting drawing at true size, and a list of the gels (the coloured sheets) to
put behind the holes.

## Drawing a row
Build the program, and then give it the thickness of the main bars, the smallest useful pane, and the width
and height of each opening.

    stet build -o tracery
    ./tracery --bar 6 --pane 14 200x480:1.5 260x560 340x640 260x560 200x480:1.5 -o row.svg

This saves row.svg, which a browser can open. It shows five windows side by side in a dark wall. The middle
one is the largest, at 340 wide and 640 high, and `:1.5` makes the two outer ones more sharply pointed. Each
has tall blue arches below and a cluster of coloured circles above, and no two are the same. Add `--seed 2`
to get another family of designs.

## The parts of a window
The program subdivides an opening into smaller ones, and then subdivides those, until the bars leave no room
for another useful pane. Each round of that is a **level**, and has thinner bars than the last.

- A **light** is a smaller arch. Lights stand side by side on the sill, with circles above them.
- A **foil** is a ring of rounded **lobes** inside a circle, like a clover leaf. A trefoil has three. The top
  of a light can have lobes too, and is then a **three-lobed head**.
- A **cusp** is the point of stone where two lobes meet.
- A **rose** is a circle that's filled with a ring of smaller circles, its petals, around a hub.
- A **main pane** is the glass of a light, a circle or one lobe of a foil. Its size is the diameter of the
  largest disc that fits in it, clear of the bars. A light with a three-lobed head counts as one pane, so
  those lobes may be smaller.
- A **scrap** is the glass that's left between the main panes or behind a cusp. It may be of any size.

## Arguments
Give every length in one unit of your choice. The SVG's coordinates are in that unit, and Chromium draws
a picture wrongly if it's more than about 33 million of them across or high.

| Argument | Meaning |
|-|-|
| `WIDTHxHEIGHT:POINTEDNESS` | An opening, measured inside its frame, from the sill to the apex. Pointedness runs from 0 (round) through 1 (equilateral, if it's left out) to 10 |
| `--bar` | The thickness of the main bars. Each further level is 0.6 times as thick, unless `--min-bar` thickens it |
| `--min-bar` | The least thickness for a bar, in your unit before any scaling. It can be as thick as `--bar` |
| `--pane` | The smallest useful pane: the least size for a main pane. It has to be at least a thousandth of each width |
| `--seed` | Chooses another family of designs |
| `--unit` | What the lengths are in: `mm`, `cm`, `m`, `in` or `ft`. The SVG then states its size as cut, so it prints true |
| `--scale N` or `--scale 1:N` | Makes the piece at 1:N. N runs from 1 (the default) to 1000, and needn't be whole. It needs `--unit` |
| `--cut` | Writes the cutting drawing in place of the picture. It needs `--unit` |
| `--list` | Writes the list of gels in place of the picture. It needs `--unit`, and can't go with `--cut` |
| `--cutter` | The real cutter's diameter, for `--cut` or `--list`. It's in your unit, and is never scaled. It can be as wide as `--pane` as cut, and is a tenth of that if it's left out |
| `-o` | The file to save, in place of printing |

It exits with 2 for a bad argument, and with 1 if the output can't be written. The whole SVG is
built in memory, which takes twice its size: allow 2 GB for each window at the smallest `--pane`, and
2.5 GB for each in a cutting drawing.

## A least thickness
With `--min-bar`, bars that would be thinner are made that thick, in the picture, the cutting drawing and
the list. The others and the frame stay as they are. Panes are measured clear of the thickened bars, so an
opening may get simpler tracery, or none.

    ./tracery --bar 50 --min-bar 15 --pane 150 --seed 3 2400x4600 -o plywood.svg

This draws one window with bars of 50, 30, 18 and 15, where the last would have been 10.8. The bars are
still thinner at each level, so the first level that's `--min-bar` thick is the last. With `--min-bar 20`
the window has bars of 50, 30 and 20, and with `--min-bar 50` only its main bars. Where two bars only just
overlap, the joint between them can be much narrower than `--min-bar`.

The picture gives a bar's thickness to five digits, or to twelve if the bar is thickened or five would put
it under `--min-bar`.

## Cutting
These commands prepare a window that's 900 by 2100 mm for a 6 mm cutter.

    ./tracery --cut --unit mm --cutter 6 --bar 40 --pane 380 --seed 5 900x2100 -o cut.svg
    ./tracery --list --unit mm --cutter 6 --bar 40 --pane 380 --seed 5 900x2100 -o gels.csv

The first saves the outlines of 11 numbered holes, which are two lights, a circle and eight scraps. The
second saves a line for each of them, with the colour and the size of its gel.

"As cut" means after scaling, in millimetres for a metric unit and otherwise in inches. A hole is a
connected patch where the picture shows glass, scraps included. One that can't hold a disc as wide as the
cutter stays solid, and is neither drawn nor listed. The others keep their whole shape, sharp corners too.

In the cutting drawing, each window is a group of class `window`, in the same place as in the picture. It
has a path of class `hole` for each hole, and then one of class `edge` around the frame and the sill. The
holes' numbers are in blue, in a group of class `numbers`, which you can hide before you cut.

The list has the line `window,hole,glass,x,top,width,height`, and then one for each hole. The figures are
those of the smallest upright rectangle around the hole, as cut: how far its middle is right of the
window's axis, how far its top is above the opening's bottom, and its size. They have one decimal in
millimetres and two in inches. A window's holes are numbered by highest `top`, and then by lowest `x`.

## Warnings
Each warning is one line on standard error, and windows count from 1. The command still writes all its
output, and exits with 0. The warnings follow the output, in the windows' order. A command that's refused,
or can't write its output, gives none.

With `--cut` or `--list`, you're told of each window that has no hole. Check its unit, and the cutter.

    tracery: window 2 stays solid: the cutter doesn't fit its opening

With the picture, `--cut` and `--list` alike, you're told of each window that's identical to an earlier
one, and the earliest is named. Two are identical if the picture draws them with exactly the same shapes,
wherever they stand. If a window has both warnings, this one is second.

    tracery: window 3 is identical to window 1: try a smaller --pane

Equal openings with lights get different windows, but there's a limit: near the largest `--pane` that
allows lights, they differ very little, or not at all. Above it, they're identical. Windows that differ by
only a hair get no warning.

## What's proved
These rules are proved of the design and its holes, before they're written out. The proofs take the program's
own word for the size of a pane or a hole, and let a size fall short of its limit by a billionth, for rounding.
- Every opening has a twin at its mirrored position, with the same outline and so the same number of lobes.
  That holds across a window, and across each nested arch.
- Every main pane that subdividing makes is at least `--pane`.
- The main bars are `--bar` thick. Each further level is thinner: 0.6 times the one above, or exactly
  `--min-bar` if that would be too thin. This relies on a check at run time that no bar is under 1e-50.
- No bar is thinner than `--min-bar`, and the frame keeps its thickness.
- An opening that's tried for tracery gets some if a trefoil would fit, or a three-lobed head with a bar's
  width between its cusps.
- Every hole holds the cutter, and no patch of glass that was found is passed over as too small if it holds it.
- A cutter that's no wider than `--pane` as cut is accepted, and no main pane is left solid as too small for it.
- Every hole has a twin with the same glass and figures but for the sign of `x`, or is its own twin on the
  axis. The holes are in order of `top` and then `x`.
- Given which windows are solid and which are identical, each warning that's due is made once, in order, and
  no other is made. It names the earliest identical window.

## What's checked on every run
Each circle of a finished window has to lie in its opening, outside the lights and circles beside it. It has to
cross none of them and touch them at three points, or at its top and bottom on an arch's axis, to within a
hundred-millionth of the opening's radius. If one didn't, the program would stop with a panic and write nothing.
It's proved that no design skips this check.

## What's only tested
Nothing else is proved. test/picture.py measures the pictures of 700 random rows, and test/cutting.py
compares the cutting drawing and the list with the picture for 89 rows. Neither shares any geometry with the
program. With the tests in src/, they cover:
- reading your arguments, working out the cutter's size, and refusing a cutter that's too wide
- measuring a pane or a hole, the geometry of the check on circles, and that designs pass that check
- that every opening whose bar is thicker than `--min-bar` is tried, and gets the lights and circles that fit
- that each window has the size that you gave, that equal openings with lights get different windows short of
  the limit under "Warnings", and that the same command draws the same row
- writing the picture, with twins as mirror images, no bar rounded to under `--min-bar`, and no window cut off
- that a `--min-bar` which is under every bar as drawn changes nothing
- finding the patches of glass and gathering all their holes, with each lobe of a foil that thick bars part
- that the cut outlines follow the picture's stone, the bars are cut at least `--min-bar` thick, and the list's
  figures are right
- finding the solid and the identical windows, and printing the warnings

## The code
In src/, `tangent` solves for one circle, `gap` fills a gap with them, `division` subdivides one
opening, and `tracery` nests and mirrors the divisions. `inspection` checks the finished circles.
`style` varies the windows of a row, `sheet` lays them out, and `path`, `glass` and `svg` draw them.
`precision` and `least_bar` choose how many digits a number gets.

For cutting, `pane`, `scrap` and `spandrel` work out each `patch` of glass: inside an opening, behind a
cusp, and between lights and circles. `hole` walks a window's `nest` of openings and gathers the patches that
the cutter fits, `gels` measures and lists them at a `scale`, and `drawing` draws them. `warning` finds the
solid and the identical windows.

The tests of the whole command are in src/command/, by subject. `stet prove` checks the proofs, and
`stet test --scripts` runs the tests. NOTES.md has the rules that must always hold, and the finer ones
that this page leaves out.
