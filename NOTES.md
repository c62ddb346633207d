# Notes

## Rules that must always hold
These hold in every command, however many retakes, resumes and faults there have been.

1. The positions of a list's rows strictly increase, and each picture's number is in the list exactly once, as a row or retired.
2. The film never moves while the glass is closed. A picture is taken only with the glass closed, and the film stopped at the position that's listed.
3. The film reverses only to take back an overrun of the motor.
4. A scan passes over no page, even if it's resumed: film goes uncaptured only where the sensors saw nothing on it. A resume trusts LIST for the film before its step, and a retake goes by the corrections, whatever the sensors see.
5. Film whose boundaries are unclear, or that reads as pages in two ways, is flagged, within README.md's limits. No limit is to be lifted by putting more flags on undamaged reels.
6. A doubtful stretch is covered by overlapping captures, which reach 96 steps beyond it. Where it touches a page, its outer slice is 1 step wide, so they reach 128 steps into a page before it, and 127 into one after it. A page of up to 192 steps that lies within that reach is whole in one of them.
7. A row leaves the list only in a retake, and only when every page of its group is whole in a new picture. A resume keeps every row and retired number as it is.
8. A retake takes no picture at or after LIST's `# incomplete` step.
9. `retake` accepts any list that `resume` prints.
10. Corrections that were accepted are accepted again on the list that they gave, whatever the fault. The one exception is a page for which no frame number is left, since a fault may use some up.

## Other rules
### Judging the film
- The polarity is decided for each frame, since a splice may join negative film to positive. A doubtful frame has that of its own slice, or of the nearest picture if the slice shows no more than noise.
- A picture that differs from the film's rims by under 8 levels is seen only if it keeps to one side of them for long enough, which takes 35 steps at 2 levels. It's then doubtful.
- A page is doubtful if more than 8 of its steps differ from the rims by less than 24 levels, or if it has a band that looks blank but averages 3 levels over 4 steps.
- A page is also doubtful if it has a band of 4 steps with no print that's plain to see, and room for a page on either side of it. A joint, fog or noise there could hide a seam.
- A blank band under 16 steps wide is plainly a gap only if it has bare margins on both sides, and leaves the film's rims as they are. Otherwise it may be a joint or fog on a page. If it's also under 9 steps wide, it's a boundary only with a page on each side.
- A boundary is certain if it's a gap of 18 steps or more, or a plain gap of 6. One of 3 to 5 steps is certain only if its margins are wide. Any other is doubted if the film would also read as pages without it, however faint or unlikely those are, and the doubtful stretch goes on to a boundary that the film can't do without.
- Doubtful pieces with less than 64 steps of blank film between them are usually one stretch. README.md's limits give an exception.

### The machine
- The lamp is metered on a page's listed steps, or in doubt on the whole picture.
- The film is jammed if 16 moves don't get it to where it should be. A stuck glass isn't tried again.

### Reading a list
- A list is malformed unless it's laid out as the program prints one. Each row is centered and at most 256 steps wide, and the doubtful lines, the retired runs and the summary's counts agree with the rows. Lines may end in CR LF, and the last needs no line end.
- Frame numbers end at 2^63 - 2. A retake refuses a page that has no number left, and a resume refuses a LIST that doesn't leave one for each step still to be scanned.
- A doubtful line names consecutive numbers. So a stretch that's resumed after a retake has used some gets two lines, and counts as two in the summary. A retake goes by the rows that touch, whatever their numbers, so a group has to have both parts.
- An older version's LIST may have a retaken row beyond its step. A resume lists that page again, unless both pictures would have the same position. If the row falls among a stretch's slices, a retake takes those on either side of it as two stretches.

### Retaking
- A group's page "is a `retaken` row" if one has the same START and END. A group that's done still has its lines checked, but not against the rows or the step.
- The film between two rows that don't touch belongs to neither. It needs no page or blank, and it ends a run of uncovered steps.
- A blank may overlap a page, lie outside its group's rows or go past the reel's end.
- A retake winds no further than its last page. If the glass sticks after a picture, that picture counts, and the exit code is 1 even if it was the last.

### Resuming
- A resume judges the film on the way to its step just as a scan does, so it goes on as that scan would have. The rest of a doubtful stretch stays doubtful, even if it's as wide as a page, or its first part has been retaken.
- If a resume's step is inside a page, the rest of that page is doubtful. Rule 6's slice of 1 step is also taken where doubt touches LIST's last row, if that's a page or a retaken page.
