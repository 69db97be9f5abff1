# Reviews

## 2027-01-07, after `--min-bar`
One small bug, and four things for the owner to decide.

### What I tried
- 74,000 random commands for `--cut` and `--list`, half with round figures and half at the ends of the
  ranges. None panicked, was refused or was slow.
- 15,800 new rows with round figures, most with `--min-bar`, through the checks of test/measure.py or
  test/cutting.py. All passed. I also looked at a row in Chromium, as a picture and as a drawing.
- 8,100 windows with `--min-bar` at or under their thinnest bar. No picture changed.
- The narrowest stone between two holes in 8,100 drawings, and 8,100 rows of equal openings near the
  largest `--pane` that gives them lights. Equal openings always got lights together.
- Odd numbers and options, and saving through a link, to a folder and to a full device.
- The most detailed window (14 s and 1.7 GB for `--cut`), and a row of 2,000 windows (3 s).

### Bugs
1. **Equal openings with lights can get identical windows.** It's minor.
   - Input: `--bar 100 --pane 160 600x600:1.5 600x600:1.5 600x600:1.5`
   - Right answer: three different windows. Rule 6 in NOTES.md says that they're not identical, and
     excuses only openings with no room for lights. README.md says "Those with lights get different
     windows".
   - What it did: each window has two lights and a circle, and all three have the same paths, byte for
     byte. `--bar 80 --pane 745 --seed 7 1800x2000:1.5 1800x2000:1.5` does that too.
   - It takes a `--pane` that the lights only just meet: one of 43,000 rows with round figures. Near that,
     the windows differ too little to see. With `--pane 159`, the circles are 244.3, 243.9 and 243.4 across.

### For the owner to decide
1. **The stone between two holes can be much narrower than `--min-bar`.** The bars are thick enough, but
   two that only just overlap leave a narrow joint, which could snap. There's no warning. NOTES.md names
   this only for cusps, but it also happens between scraps, with ordinary bars: in 18 of 8,100 drawings.
   Should such joints count? With `--cut --unit mm`:
   - `--bar 30 --min-bar 18 --pane 50 --seed 2 600x700:1.5` leaves 3.8 mm between holes 22 and 25, where
     a circle passes close to a light.
   - `--bar 280 --min-bar 168 --pane 5 1850x4000` leaves 5.1 mm between holes 2 and 3, where cusps meet.
2. **`--min-bar` drops tracery that would fit.** This is the open question in NOTES.md. The ticket says
   that thin bars "are made that thick", but a second level of them is left out.
   `--bar 50 --pane 150 --seed 3 2400x4600` has 167 holes with `--min-bar 17.99`, and 151 with 18. With 50
   it has 30, among them a plain circle 1,596 across and two plain lights 1,150 wide. May two levels have
   equal bars?
3. **A window can be cut with no hole, without a warning.**
   `--list --unit mm --bar 30 --pane 500 --cutter 500 450x1800:2` prints only the heading, and exits with
   0. The owner has agreed that it stays solid. Should the command say so?
4. **The picture can round a bar to just under `--min-bar`.**
   `--bar 12.3454 --min-bar 12.3454 --pane 60 480x960` draws bars of 12.345. That's too little to matter
   in wood, but rules 12 and 13 can't both hold to the letter here.

## 2027-01-07, a second look at the same program
No new bug. The bug and the four questions above are still open.

### What I tried
- 176,000 windows of `--cut`, many with thick bars that pinch scraps shut. Every number fits in its own hole.
- 61,000 drawings against their pictures, with a checker of my own and a 0.5 mm cutter. The outlines follow
  the stone, the sampled glass is in exactly one hole, and no small scrap holds a larger disc than was found.
- Blanks among the main bars of 2.4 million windows. Ten hold a disc of `--pane`, but only just off the
  axis, where neither one pane nor a mirrored pair fits. Rule 8 allows that.
- 2,700 finer windows, 30 to 90 panes across and many with hardly any legs, through the checks of
  test/measure.py or test/cutting.py. All passed.
- 6,400 rows of equal openings, lowering `--pane` in steps. None lost its lights as the pane got smaller.
- 17,600 rows against builds from before the last two tickets. Without the new options, the output is the
  same byte for byte. So are the drawing and the list when `--min-bar` equals the thinnest bar, and the list
  when the same row is given in mm, cm and m.
- The picture and the drawing in Chromium, in metres, down to a window 0.096 wide. They look as in mm.
- Saving to a named pipe, over a private file, from six runs at once, past a limit on file size, and in a run
  that's refused or killed. No saved file was left part-written.

### Too small to count as bugs
- `--scale 1:12.5` is refused, though NOTES.md says "1:12.5 is accepted", meaning `--scale 12.5`. The message
  suggests "a number, such as 0.5", which is refused too.
- `--pane 1 --bar 0.000001 --seed 4 1000x9000:10` takes 1.6 GB, and 1.9 GB with
  `--cut --unit mm --cutter 0.000001`. README.md says up to 1.4 and 1.8.
