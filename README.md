# Microfilm Frame Finder

A command that winds simulated microfilm past eight coarse light sensors, finds the pages, and stops each one under the camera. It decides whether the film is positive or negative, chooses boundaries by dynamic programming over the next 128 mm, and sets the lamp for each frame. Where the boundaries are unclear, it takes overlapping captures and flags them.

    stet build -o framefinder
    ./framefinder invent --pages 1000 --seed 7 | ./framefinder scan

`invent` prints a made-up reel. `scan` reads a reel from a file, or from standard input. Distances are in motor steps of 0.2 mm.

    ./framefinder scan <<END
    negative
    gap 300
    page 140
    page 165        # touches the page before
    gap 12
    splice 30 60    # tape across the next page
    page 150
    gap 25
    page 130
    overlap 30
    page 140
    gap 300
    END

It prints a table with tabs between the fields, and then the doubtful stretches:

    frame  position  start  end   film      lamp  kind
    1      369       299    439   negative  107   page
    2      522       439    606   negative  107   page
    3      692       616    768   negative  107   page
    4      821       791    851   negative  107   doubtful
    5      881       851    911   negative  107   doubtful
    6      941       911    972   negative  107   doubtful
    7      1002      972    1033  negative  107   doubtful
    # doubtful from 791 to 1033: frames 4 to 7
    # 3 pages, 1 doubtful stretch, 0 steps reversed

`position` is where the film stopped, and the camera sees 128 steps on either side of it. `start` and `end` are a page's edges, or one slice of a doubtful stretch. `lamp` is a percentage of the sensors' light.

The exit code is 0 for a finished scan, even with doubtful stretches. It's 1 if the film jammed or the glass stuck, and the list then has the frames so far. It's 2 for wrong input, and 3 if output was lost.

## Describing a reel
| Line | Meaning |
|-|-|
| `page WIDTH`, `gap WIDTH` | The next page, or blank film |
| `overlap WIDTH` | After a page: what comes next starts this far back |
| `negative`, `positive`, optionally with `CLEAR DENSE [NOISE]` | The film from here on, with levels from 0 to 255. It starts as `negative 220 40 3` |
| `splice WIDTH [OFFSET]` | Tape with an opaque joint, which also makes the motor slip |
| `fog WIDTH [OFFSET]` | Stray light, which leaves the picture faint |
| `gutter WIDTH [OFFSET]` | An unprinted band in a page, which looks like a boundary |
| `jam`, `stuck-glass` | The machine fails here |

A splice, fog or a gutter takes up no film. It lies on what follows, starting OFFSET steps on. `#` begins a comment.

## What's proved
These hold for any reel, and whatever the motor and the glass answer.
- The film never moves unless the glass has reported that it's open. A picture is taken only with the glass closed, and is labeled with the encoder's latest position.
- The catalog has exactly the pictures that were taken, even after a fault. They're numbered 1, 2, 3…, and their positions strictly increase.
- Every capture is flagged, unless it was judged to be a page. Then all the film that was judged to be that page is in its picture.
- Every flagged capture is in a doubtful stretch. A stretch's captures overlap by at least 192 steps, and any page up to that wide whose middle is in the stretch is whole in one of them.
- Film is passed over only if the readings that it was judged by show nothing more than 2 steps wide.
- The lamp is as bright as it can be without burning out any reading that it's given.

## What's only tested
- **Judging the film.** That covers interpreting and keeping the readings, the polarity, the boundaries, and which readings set the lamp. The dynamic program's least costs are compared with trying every layout, and whole scans with the reels' descriptions.
- **Reversing.** There's none without splices, and at most 6 steps for each splice.
- That a scan reaches the end of the reel, the printing of the list, and the simulator. The simulator also checks at run time that the glass, the lamp and the labels are used properly.

On a million invented pages, 93.7% were found to within 12 steps, and 6.0% were flagged, mostly for fog, overlaps or width. The other 0.24% got wrong edges with no flag, mostly where two overlapping pages fit in one picture. About 30 pages of ordinary width weren't whole in any picture. Nearly all of those had a false boundary next to a hidden one, such as a wide gutter beside an overlap.

That scan took about 4 seconds and 140 MB. A real reel has about a thousand pages.

## The code
`rig` declares the machine. `reel`, `optics`, `simulator` and `invent` simulate it, and the finder sees none of them. Readings go through `columns`, `breaks`, `boundaries` and `planner`, and `scan` acts on the verdicts, through `drive` and `exposure`, and records them in `catalog`.
