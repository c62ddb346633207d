# Reviews

## 2027-01-09, of 18a7a32
In the reels below, a semicolon stands for a new line. A picture shows 128 steps on either side of its position.

### What I tried
- 30,000 drawn reels with marks of any size and any noise, each scanned and resumed through drawn jams and a stuck glass, half of them with retakes in between. There was no panic, no row was lost, and `retake` read every resumed list. Every page that a scan with no fault had whole was still whole, and without retakes the rows were the same as that scan's.
- About 50 million pages, compared with their reels' descriptions: touching, narrow, overlapped, fogged, spliced and guttered, with foldouts, changes of polarity, and thin, noisy and saturated film. All three bugs came from these.
- A list cut at every byte, doubled, with CR LF, through a link or a pipe, swapped with the reel, or from another reel. An empty reel, a full disk and a closed output.
- A million pages. Scanning them, resuming them and retaking every page took 5 to 6 seconds each.

### Bugs
**1. A splice alone can cut a page in two, with no flag.**

    negative 130 40 2; gap 124; splice 22 85; page 183; gap 300

The page runs from 124 to 307, and has no `gutter`. It should be one page, as it is without the splice, or a doubtful stretch. SPEC.md says that each frame is stopped under the camera "despite splices", and that unclear boundaries are flagged. README.md's limits allow a joint to cut a page only "inside a wide gutter". `scan` exits with 0, and prints:

    1  170  123  217  negative  181  page
    2  265  223  308  negative  181  page
    # 2 pages, 0 doubtful stretches, 0 steps reversed

The pictures show 42 to 298 and 137 to 393, so the page is whole in neither, and nothing tells the linguist to retake it. It happens on the default film too: `positive; gap 11940; splice 56 66; page 190; gap 300` gives pages from 11939 to 12032 and from 12036 to 12131.

Of a million pages 80 to 192 steps wide, each with a splice somewhere on it and gaps of 20 to 40 steps, 3 were cut on the default film, 125 on `negative 130 40 2` and 152 on `negative 110 40 2`. With the joint near the middle of a page 176 to 192 steps wide, 0.3% were cut on `negative 130 40 2`.

**2. A gutter can cut a page that has gaps beside it, with no flag, if the gaps are narrow.**

    gap 300; page 135; gap 2; page 108; gap 2; gutter 20 46; page 107; gap 2; page 113; gap 300

There are four pages, and the third runs from 547 to 654. README.md says that on ordinary film "a page with a gutter that has gaps beside it, on a reel of pages 100 steps wide or more" is found or flagged, and is whole in a picture. `scan` exits with 0, and lists three:

    1  367  299  435  negative  107  page
    2  519  435  603  negative  107  page
    3  686  603  770  negative  107  page
    # 3 pages, 0 doubtful stretches, 0 steps reversed

The last two pictures show 391 to 647 and 558 to 814, so the third page is whole in neither. Without the gutter, all four are found.

I saw a page cut only with gaps of up to 3 steps, but wrong edges with no flag are common with gaps of up to 5. On reels of pages 100 to 115 steps wide, with a gutter of 10 to 30 steps on every fifth, 8% of all pages had an edge more than 12 steps out with gaps of 2, 0.1% with gaps of 5, and none with gaps of 8. README.md's limits do allow a cut where the real boundary is "weaker" than the gutter. If that's meant to cover these gaps, it's the sentence quoted above that's wrong.

**3. Doubtful pieces less than 64 steps apart are sometimes two stretches.** This is rare, and I saw it lose no page.

    negative 255 199 4; gap 262541; page 188; page 181; gap 22; page 188; page 179; page 185; page 166; gap 300

NOTES.md says that "doubtful pieces with less than 64 steps of blank film between them are one stretch", so this should be one. `scan` prints two, which are 20 steps apart:

    # doubtful from 262540 to 262911: frames 1 to 6
    # doubtful from 262931 to 263651: frames 7 to 18

### For the owner to decide
These could hurt a user, but look deliberate. Each run exits with 0, and gives no warning.

A resume and a retake:
- **A page that's retaken beyond the `# incomplete` step is captured again** (NOTES.md's open question). It takes only a jam in a doubtful stretch. Scan `gap 300; page 130; overlap 30; jam; page 140; gap 25; page 150; gap 300`, take out the jam, retake with `replace 1 2; page 300 430; page 400 540`, and resume. The corrected film from 419 to 541 is doubtful again, with a retaken row between its two slices. Resuming before any retake avoids it.
- **LIST is believed about all the film before its step.** Change 639 to 799 in the list of README.md's jam, and the resumed list looks complete, without the page from 639 to 771. Another reel's LIST gives a mixture of the two reels, and a REEL that's cut short gives a finished list without its last pages.
- **A list that has lost just its `# incomplete` line looks finished.** `resume` says that there's nothing to resume, and `retake` accepts it. Losing more of its end is refused.

A scan, as README.md's limits say:
- **A gutter beside an overlap cuts a page.** In `invent --seed 200`, the page from 2504 to 2630 is whole in no picture. Of the reels with seeds 1 to 2,000, 45 had a page that was cut, nearly always in this way.
- **A wide gutter cuts** a foldout (`gap 300; gutter 12 145; page 300; gap 300`), a page with a joint in that gutter (`gap 300; gutter 20 80; splice 20 80; page 180; gap 300`), and a wide page among narrow ones (`gap 300`, then `page 90; gap 10` twelve times, then `gutter 12 85; page 186; gap 300`).
- **Two overlapping pages are listed as one:** `gap 300; page 104; overlap 35; page 107; gap 300`. Both are whole in the picture.
- **A fogged page on very thin film gets no picture:** `positive 48 40 2; gap 300; fog 140; page 140; gap 300`.

## 2027-01-09, of f1f32e9
The code is the same as in the review above, whose bugs aren't repeated here. A semicolon again stands for a new line.

### What I tried
- The linguist's whole job, on 5,000 invented reels: scan, retake each doubtful stretch from its true edges, run the corrections again after each fault, and resume, in a drawn order. Nothing was refused, no page was lost, and all 18,000 retaken pages had the right polarity.
- One corrections file kept over several rounds, an empty one, and groups that only look done. Lists edited by hand, and numbers and positions up to 2^63 - 1.
- README.md's tested sentences on undamaged pages, thin film and polarity, against about 100 million pages and their reels' descriptions. That included unprinted pages, scraps, overlaps of 1 to 79 steps, fog under tape, and changes of film with no splice. On ordinary film, no undamaged page among others like it was cut, and no frame on any page had the wrong polarity.
- The longest gap that a line allows, which took 75 seconds for 859 km of film. `-`, a folder and an empty name as files, and a reel with CR LF or a byte order mark.

### Bugs
**1. On thin film, an undamaged page can be cut in two, with no flag.**

    negative 123 72 4; gap 3618; page 192; gap 300

The page runs from 3618 to 3810, with no splice, gutter or fog, and nothing near it. It should be one page or a doubtful stretch. README.md says that "on film with as little as 24 levels between clear and dense, and noise of up to 4, no page is passed over or cut", and this has 51. `scan` exits with 0, and prints:

    1  3667  3617  3718  negative  188  page
    2  3764  3718  3811  negative  188  page
    # 2 pages, 0 doubtful stretches, 0 steps reversed

The pictures show 3539 to 3795 and 3636 to 3892, so the page is whole in neither. `positive 102 48 3; gap 7683; page 182; gap 300` is cut too.

It's rare. Of a million pages 170 to 192 steps wide, up to 8 were cut on each film that I tried with 48 to 60 levels and noise of 2 to 4. README.md admits such cuts only under a band of fog.

**2. Corrections that were accepted can be refused when they're run again after a fault.** It happens if the linguist keeps one file, and adds a group that corrects an earlier retake. Scan `gap 300; page 140; gap 25; page 150; gap 300`, and retake with `replace 1 1; page 310 440`, which gives frame 3. That start was wrong, so add to the file:

    replace 1 1; page 310 440; replace 3 3; page 300 440; replace 2 2; page 465 615

Retake with a `jam` before the second page. The file is accepted, frame 4 replaces frame 3, and the exit code is 1. Now take out the jam, and run the same file on the new list.

It should retake the second page. README.md says to "run the same corrections again on that new list to finish", and that "corrections that were accepted have to be accepted again on the list that they gave". `retake` exits with 2, and prints only:

    framefinder: fix: line 1: frame 1 isn't a row

With no fault, a second run is refused in the same way. Nothing is lost, and deleting the first group gets past it. The refusal does follow README.md's rule for when a group is done, so that rule and these two sentences can't all stand.

**3. A stretch reaches 127 steps into a page that follows it, and not 128.** I saw this lose no page.

    gap 300; page 130; overlap 30; page 140; page 150; gap 300

NOTES.md's rule 3 and README.md's limits say 128 steps "where it touches a page". The stretch ends at 540, where the page starts, so a picture of it should reach 668. Its last is at 539, and reaches 667. A page before a stretch does get 128.

### For the owner to decide
Each of these runs exits with 0, and gives no warning.

- **A retake can retire the only whole picture of a page.** `gap 300; gutter 12 100; page 192; overlap 30; page 180; gap 300` lists the first page's left part as a `page`, and flags the rest as frames 2 to 6. A linguist who trusts that row writes `replace 2 6; page 462 642`. That leaves out only 57 steps, so it's accepted, and the page from 300 to 492 is then whole in no row's picture.
- **A group that was never carried out can be skipped as done.** Scan `gap 300; page 140; gap 25; page 150; gap 25; page 130; gap 300`, and retake with `replace 1 1; page 300 440; replace 3 3; page 640 770`. Then `replace 1 3; page 300 440; blank 464 616; page 640 770` does nothing, and frame 2 stays.
- **A gutter needn't be wide to cut a foldout,** though README.md's limits speak only of a wide one. `gap 300; gutter 3 148; page 280; gap 300` is listed as two pages. So were about 1 in 10 foldouts with a gutter of 3 to 5 steps.
- **A page that touches a brighter film gets too little light.** `positive 80 20 2; gap 300; page 140; negative; gap 300` sets the lamp to 128, where the page alone gets 296. It takes a change of film right at the page's edge.
- **A LIST whose step is before the end of one of its `page` rows is accepted,** though no run prints one, and NOTES.md calls such lists malformed. With `# incomplete from 339` under a page from 299 to 441, `resume` photographs that page twice more, and flags it.
