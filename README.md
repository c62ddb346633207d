# Microfilm Frame Finder

This command is for a linguist who is photographing reels of newspaper on microfilm. The pages vary in width and sometimes touch, and the film has splices, so it can't just be wound on by a fixed amount. The command watches the film through eight coarse light sensors, finds each page, stops it under the camera and sets the lamp for it. Where it can't tell the pages apart, it takes overlapping pictures and flags that stretch of film as doubtful.

The machine is simulated. A reel is a text file that describes the film, and the result is a list of the pictures that were taken. No image files are written.

## Scanning a reel
Build the command, describe a reel, and scan it. Distances are in motor steps of 0.2 mm.

```sh
stet build -o framefinder
cat > reel <<END
negative
gap 300
page 140
page 165        # touches the page before
gap 12
splice 30 60    # tape across the next page
page 150
gap 25
page 130
overlap 30
page 140
gap 300
END
./framefinder scan reel > list
cat list
```

The list has a row for each picture. Its fields are separated by tabs, and are lined up here to be read.

```
frame  position  start  end   film      lamp  kind
1      369       299    439   negative  107   page
2      522       439    606   negative  107   page
3      692       616    768   negative  107   page
4      821       791    851   negative  107   doubtful
5      881       851    911   negative  107   doubtful
6      941       911    972   negative  107   doubtful
7      1002      972    1033  negative  107   doubtful
# doubtful from 791 to 1033: frames 4 to 7
# 3 pages, 1 doubtful stretch, 0 steps reversed
```

The first three pages were found. The last two overlap, so they got four pictures, and are flagged as a doubtful stretch.

`position` is where the film stopped, and the camera sees 128 steps on either side of it. `start` and `end` are a page's edges, or one slice of a doubtful stretch. `film` says whether the film is positive or negative, and `lamp` is a percentage of the sensors' light.

With no file, `scan` reads standard input. To try a whole reel, have `invent` make one up:

```sh
./framefinder invent --pages 1000 --seed 7 | ./framefinder scan
```

The exit code is 0 for a finished scan, even with doubtful stretches. It's 1 if the film jammed or the glass that flattens it stuck, and the list then has the pictures so far. It's 2 for wrong input, and 3 if output was lost.

Two more commands finish the job. [`retake`](#retaking-pages) replaces doubtful pictures once you've read the pages' true edges off them, and [`resume`](#carrying-on-after-a-jam) carries on after a jam.

## What's proved, and what's only tested
These rules are proved for any reel, even if the machine fails:
- The film never moves unless the glass has reported that it's open, and no picture is taken unless it has reported that it's closed.
- The list's positions strictly increase, and no picture's number is used twice or lost.
- The film is reversed only to take back an overrun of the motor.
- As far as a scan gets, it leaves out only film that looked blank to the sensors, apart from specks.
- A page of up to 192 steps whose middle is in one of a scan's doubtful stretches is whole in some picture.
- A retake removes a row only when each page that you gave in its place is whole in a new picture. A resume removes none.

**Finding where the pages really are is only tested.** On a million invented pages, 92.8% were found to within 12 steps, and 7.0% were flagged. The other 0.22% got wrong edges with no flag, and 21 pages of ordinary width weren't whole in any picture. Telling positive film from negative is only tested too, and so are reading the files, printing the list, and that a run finishes.

[The limits](#limits) say what can go wrong, and [the later sections](#whats-proved-in-full) say exactly what's proved and tested.

## Retaking pages
`framefinder retake REEL LIST CORRECTIONS` prints a new list. All three are files, and LIST is what `scan`, `retake` or `resume` printed. This retakes the two overlapping pages, using the files `reel` and `list` from [Scanning a reel](#scanning-a-reel):

```sh
cat > corrections <<END
replace 4 7
page 792 922
page 892 1032
END
./framefinder retake reel list corrections
```

```
frame  position  start  end   film      lamp  kind
1      369       299    439   negative  107   page
2      522       439    606   negative  107   page
3      692       616    768   negative  107   page
8      857       792    922   negative  107   retaken
9      962       892    1032  negative  107   retaken
# retired: frames 4 to 7
# 5 pages, 0 doubtful stretches, 0 steps reversed
```

CORRECTIONS has groups, in any order. Each is a `replace` line and at least one of the others, and `#` begins a comment.

| Line | Meaning |
|-|-|
| `replace FIRST LAST` | The rows from frame FIRST down to frame LAST, in the list's order |
| `page START END` | A true page, 1 to 256 steps wide. Pages may overlap |
| `blank START END` | Film that needs no picture, whatever the sensors see |

The film is wound once, forward, and each page gets one picture at its middle, with the film and the lamp judged on its own steps. The pictures are numbered on from the list's highest number. Once a group has all of them, they replace its rows, whose numbers are retired. The summary counts only this run's reversing, and an `# incomplete` line stays last.

If the machine fails, the list is still printed, and the exit code is 1. Unfinished groups keep their rows, and any pictures that were taken for them are retired. Run the same corrections again on that new list to finish. A group is skipped as done if FIRST and LAST are retired and each of its pages is a `retaken` row.

A retake is refused before the film moves, with exit code 2, the file's name and any line at fault, in these cases:
- A line or a group is malformed, or a page is too wide or goes past the reel's end.
- FIRST or LAST isn't a row, LAST is above FIRST, a row is in two groups, or a group has only part of a doubtful stretch.
- A new position isn't strictly between those of the rows on either side of its group, equals another, or comes before one of an earlier group.
- A page's position is at or after the step on LIST's `# incomplete` line, though the page may end beyond it. Resume first.
- A group would replace a page of a group that's done, and doesn't have that very page too. Delete the one that's done.
- A group would be left with part of a stretch, because another drops the row that divides it. Only an older version's list has such a row. Put it in the group.
- None of a group's pages or blanks covers some run of 74 or more steps of its rows.
- LIST is malformed, lacks its summary, has positions out of order, or has a number missing or repeated.

## Carrying on after a jam
`framefinder resume REEL LIST` prints a new list. Both are files. LIST is what `scan`, `retake` or `resume` printed, and ends with an `# incomplete` line. This reel jams before its third page, so the scan says so and exits with 1:

```sh
printf '%s\n' 'gap 300' 'page 140' 'gap 25' 'page 150' 'gap 25' jam \
  'page 130' 'gap 30' 'page 145' 'gap 300' > jamming
./framefinder scan jamming > unfinished
cat unfinished
```

```
frame  position  start  end  film      lamp  kind
1      370       299    441  negative  107   page
2      540       464    616  negative  107   page
# 2 pages, 0 doubtful stretches, 0 steps reversed
# incomplete from 639: the film is jammed
```

Free the film, and carry on:

```sh
grep -v jam jamming > freed
./framefinder resume freed unfinished
```

```
frame  position  start  end  film      lamp  kind
1      370       299    441  negative  107   page
2      540       464    616  negative  107   page
3      705       639    771  negative  107   page
4      872       799    946  negative  107   page
# 4 pages, 0 doubtful stretches, 0 steps reversed
```

It winds to the step on the `# incomplete` line without taking pictures, and scans from there to the reel's end. The new pictures are numbered on from the list's highest number, retired or not, and the summary counts only this run's reversing. The new rows come last, unless an older version's retake has put a row beyond them: the rows are always in order of position, and a position that has a row gets no second picture.

If the machine fails again, the exit code is 1. The list then has the pictures so far and a new `# incomplete` line, so it can be resumed in turn. If it failed on the way, the step is the old one.

A resume is refused before the film moves, with exit code 2 and the file's name, if `retake` would refuse its REEL or its LIST. It's also refused if LIST has no `# incomplete` line, or its step is past the reel's end.

## Describing a reel
| Line | Meaning |
|-|-|
| `page WIDTH`, `gap WIDTH` | The next page, or blank film |
| `overlap WIDTH` | After a page: what comes next starts this far back |
| `negative`, `positive`, optionally with `CLEAR DENSE [NOISE]` | The film from here on, with levels from 0 to 255. It starts as `negative 220 40 3` |
| `splice WIDTH [OFFSET]` | Tape with an opaque joint, which also makes the motor slip |
| `fog WIDTH [OFFSET]` | Stray light, which leaves the picture faint |
| `gutter WIDTH [OFFSET]` | An unprinted band in a page, which looks like a boundary |
| `jam`, `stuck-glass` | The machine fails here |

A splice, fog or a gutter takes up no film. It lies on what follows, starting OFFSET steps on. `#` begins a comment.

## Limits
### Finding pages
- The camera sees 256 steps, and a page is 80 to 192 steps wide. Anything narrower or wider is still captured, as a doubtful stretch, unless it reads like pages. A foldout with a gutter, even one of only 3 steps, may be listed as two pages, and a scrap that touches a page as a part of it, with no flag.
- A doubtful stretch of up to 64 steps that touches no page gets a single capture, which shows at least 96 steps on either side of it.
- A stretch's pictures reach 96 steps beyond it, or where it touches a page, 128 into a page before it and 127 into one after it. A page that sticks out further may be whole in none of them.
- Doubtful pieces under 64 steps apart are occasionally listed as two stretches, as on the reel `gap 102; page 241; gap 14; splice 18 46; page 150; page 141; page 147; gutter 4 152; page 354; gap 300`, where a semicolon stands for a new line.
- The sensors can't tell a gutter from the seam between two touching pages. So a boundary that isn't plainly a gap is flagged if the film would also read as pages without it. That's common where a page with a gutter touches another. The rule has these limits:
  - **A hidden boundary gives no second reading.** An overlap hides one, and so can a joint or fog on it, or a gutter at a page's edge if the gap there is under 3 steps. The pages there may then get wrong edges, or be cut at a gutter, with no flag.
  - **Among narrow pages,** a wide page with a gutter or a joint near its middle may be cut in two with no flag. That's when the recent pages were alike and under 100 steps wide, even if there has been only one.
  - **Just after a narrow page,** with a gap of under 6 steps, such a wide page reads like two more. Its second half may be listed as a page, but it's whole in a picture.
  - **Boundaries within 12 steps count as one,** so an edge may be about that far out with no flag.
  - **A joint inside a gutter** may still read like a gap, and cut the page, on a positive whose dense level is under 40.
- **The narrowest gap at which a page with a gutter gets its true edges or a flag is 7 steps.** That's on ordinary film with noise of up to 3, and not among narrow pages. Noise of 4 can hide a narrow gap, and takes 12 steps. With gaps of 3 to 6, up to about 5 in 10,000 such pages are only partly flagged or have an edge out, and about one in a million is cut. With narrower gaps, 1 or 2 in 100 get wrong edges, and a gutter on each of two neighbors can cut a page.
- A reel of touching pages up to about 100 steps wide can be flagged whole.
- Two overlapping pages that fit in one picture show no seam, so they're listed as one page, as 0.2% of an invented reel's are. Both are whole in the picture.
- Fog isn't flagged where no picture shows through it, since it then reads just like tape or a change of film. So a fogged page can be passed over on film with under about 24 levels between clear and dense.
- A page that touches a brighter film gets too little light.

### Files and corrections
- A REEL or a CORRECTIONS file that begins with a byte-order mark is refused at line 1. One in a LIST is ignored.
- LIST is taken on trust. Neither `retake` nor `resume` can tell whether it came from this REEL. A step inside one of its `page` rows is accepted, though no run prints one, and a list that has lost its `# incomplete` line looks finished.
- A retake can retire the only whole picture of a page whose other part is a `page` row. Put that row in the group.
- A group that was never carried out counts as done if other groups retired its FIRST and LAST and retook its pages. The rows between those two then stay.

## What's proved, in full
These hold for any reel, whatever the motor, the sensors and the glass answer, and even after a fault. They all leave out three things:
- **Where the pages really are.** That's only tested, so a page may be listed in two parts, or two pages as one, with no flag.
- **Reading the files, and printing the list.** Those are only tested too. So are the `# doubtful` lines that a retake or a resume prints.
- **That a run finishes.** Nothing proves that it ends, or that it ends without a fault or a panic.

Of a scan, a retake and a resume:
- The film never moves unless the glass has reported that it's open.
- A picture is taken only with the glass closed, and is labeled with the position that the machine last reported.
- The film is never sent to a place before one that it has already been sent to. So it's reversed only after the motor has overrun, and by no more than that.
- The lamp that's chosen for some readings is the brightest, up to 800%, that takes none of them above 240 of 255. That they're the frame's own readings, and that the machine's lamp is then set, is only tested.

Of a scan:
- The list has one row for each picture that was taken, and no others. They're numbered 1, 2, 3…, and their positions strictly increase.
- A row is doubtful unless the scan judged it to be a page. Either way, all the film from its start to its end is in its picture.
- Every doubtful row is in a doubtful stretch, and each picture of a stretch overlaps the next by at least 192 steps.
- A real page of up to 192 steps is whole in some picture if it sticks out of a doubtful stretch by no more than 96 steps. That's so whenever its middle is in the stretch.
- It may stick out further if that part is listed as one page, which touches the stretch and has the real page's outer edge to within a step. Nothing is proved of a page that sticks out further in another way, such as over film that looked blank.
- As far as the scan got, film is left out of the rows only if it looked blank, apart from bits 1 or 2 steps long. Film looks blank if it averages less than 8 levels from its rims. Finding a fainter picture is only tested.
- A scan that ends with no fault has dealt with all the film that the sensors read, and they found no more in the next 640 steps. The simulator's sensors hold nothing back, so that's the whole reel.

Of a retake and a resume:
- The rows' positions strictly increase, in LIST and in the new list.
- Each number from 1 to the highest is in the list exactly once, as a row or retired. The new pictures are numbered on from LIST's highest, so no number is used twice or lost.
- Each row is either unchanged from LIST, or has the number and the position of a picture that this run took.

Of a retake:
- A row leaves the list only if it's between the FIRST and LAST of a group, and each of that group's pages is whole in the picture of a new row. That a finished group's rows do leave is only tested.
- If LIST has an `# incomplete` line, no picture is taken at or after its step.

Of a resume, where "the step" is the one on LIST's `# incomplete` line:
- Every row of LIST is in the new list, unchanged, and the retired numbers are the same.
- No picture is taken before the step, and every picture that's taken gets a row.
- From the step on, it finds frames by the scan's rules above, and passes over only film that looked blank. Each frame becomes a row, unless a row of LIST already has its position.
- For the film before the step, LIST is taken on trust. So the rules on doubtful stretches are proved of the new frames, but not of how they meet LIST's rows. That a page across the step is whole in some picture is only tested.
- The new list is incomplete if the machine failed, and only then. Its step either stays the same or moves forward, and never past film that's still to be scanned.

## What's checked at run time
- What a scan lists as a page is 74 to 198 steps wide.
- The sensors have read all of a page before it's retaken.
- The simulator checks that the glass, the lamp and the labels are used properly.

## What's only tested, in full
- **Judging the film.** That covers faint pictures, the polarity, the boundaries, and which readings set the lamp. The dynamic program's least costs, and the rule on a second reading, are compared with trying every layout. Whole scans are compared with the reels' descriptions:
  - On ordinary film, every undamaged page is found or flagged, and is whole in a picture, even if pages touch. So is a page with a gutter that has gaps of 7 steps or more beside it, on a reel of pages 100 steps wide or more. If they're at most 140 wide, so is one with narrower gaps, whose gutter is 15 steps or more from its edges.
  - So is a page between gaps with a splice 30 steps or more from its edges, on film with at least 48 levels between clear and dense, and noise of up to 4.
  - Two narrow pages that touch aren't listed as one, with noise of up to 15 and a splice, fog or a gutter on their seam.
  - A frame on a page has that page's polarity, even if it's doubtful and another kind of film is in its picture. That's on film with at least 48 levels between clear and dense, and noise of up to 4.
  - On film with as little as 24 levels between clear and dense, and noise of up to 4, no page is passed over or cut, with or without fog.
- **How little it reverses.** The film doesn't reverse without splices, and it takes back at most 6 steps for each splice.
- **The rest of a retake.** That covers reading the list and the corrections, the refusals, skipping groups that are done, and a retaken page's film and lamp. Rounds of drawn corrections, with jams and a stuck glass, are compared with a slow model, and corrections that were accepted have to be accepted again on the list that they gave, wherever the fault came, even as their file grows.
- **The rest of a resume.** That covers the refusals, the exact step after a fault, the doubtful lines, and that `retake` reads the printed list. Scans that are resumed after drawn faults, or after every picture, are compared with a scan that had no fault, with and without retakes in between. The two can differ a little where a splice's slip lets the sensors see a haze sooner. In 500 damaged reels that were resumed after every picture, that once moved the slices of a stretch.
- **Everything else.** That covers the printing of the list, the rest of the simulator, and that a working machine gets to the end of the reel.

Of the million invented pages, those that were flagged were mostly fogged, overlapped or of an odd width. Most of those with wrong edges and no flag were two overlapping pages that fit in one picture. The 21 that weren't whole in any picture all had a false boundary next to a hidden one, such as a wide gutter beside an overlap.

That scan took about 5 seconds and 140 MB. Retaking its doubtful stretches takes a little less time, and 250 MB. Resuming it takes as long as the scan, wherever it stopped, and up to about 300 MB. A real reel has about a thousand pages.

Thin film is harder than the tests show. Of a million pages with 45 to 90 levels between clear and dense, and a band of fog up to 30 steps wide on 30% of them, 3 got wrong edges, and none was cut. With fog on half of the pages, a few in 100,000 were passed over at 16 levels, and 1.4% at 8.

With noise of 7 or more, most pages are flagged, and an edge that isn't may be 25 steps out.

## The code
`rig` declares the machine. `reel`, `optics`, `simulator` and `invent` simulate it, and the finder sees none of them. Readings go through `columns` and `haze` into `track`. `breaks` finds where a page might end, and `boundaries` chooses among those places by dynamic programming over the next 640 steps, with hints from `widths`. `planner` gives the verdicts. `scan` acts on them, through `drive` and `exposure`, and records them in `catalog`. `coverage` is only for proofs.

For a retake, `readback` reads the list into a `listing`, and `vetting` checks the `corrections` against it. `retake` takes the pictures, and `revision` puts them in the list. `report` prints every command's list.

For a resume, `progress` checks the list and says which pictures are still needed, `scan` takes them, and `resume` puts them in the list.

Each module's tests are beside it. `judging.tests` compares whole scans with the reels' descriptions, and `model.tests` compares retakes with a slow model. `films.tests`, `lists.tests`, `runs.tests` and `draws.tests` have the shared helpers, and the scripts in test/ run the built command. NOTES.md has the rules that a change has to keep. Check one with `stet prove --thorough`, and then `stet test --thorough --scripts`.
