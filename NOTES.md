# Notes

## Open questions
- Which matters more: no new flags on undamaged reels, or flagging all of the film that reads in two ways? Three narrow pages close together read just like a narrow page and a wide one with a gutter. The first two are flagged, and flagging the third would be a new flag on an undamaged reel. So for now it's listed, and README.md gives that as a limit. The wide page is still whole in a picture.

## Rules that must always hold
1. The positions of a list's rows strictly increase, however many retakes, resumes and faults there have been.
2. Each picture's number is in the list exactly once, as a row or retired, however many retakes, resumes and faults there have been.
3. A stretch with unclear boundaries is flagged, and is covered by overlapping captures. They reach 96 steps beyond it, or 128 where it touches a page. A page of up to 192 steps that lies within that reach is whole in one of them.
4. The film never moves while the glass is closed, in a scan, a retake or a resume.
5. A picture is taken only with the film flat under the glass, and stopped at the position that's listed.
6. A scan passes over no page, even if it's resumed: film goes uncaptured only where the sensors saw nothing on it. A retake goes by the corrections instead, whatever the sensors see.
7. The film reverses only to take back an overrun of the motor, in a scan, a retake or a resume.
8. A row leaves the list only when every page of its group is whole in a new picture.
9. Every row and retired number of a resume's LIST is in the new list, unchanged.
10. `retake` accepts any list that `resume` prints.
11. Film that reads as pages in two ways is flagged, within README.md's limits.
12. A retake takes no picture at or after LIST's `# incomplete` step.
13. Corrections that were accepted are accepted again on the list that they gave, whatever the fault.

## Other rules
- The polarity is decided for each frame, since a splice may join negative film to positive. A doubtful frame has that of its own slice, or of the nearest picture if the slice shows no more than noise.
- A picture is seen at once if it differs from the film's rims by 8 levels. A fainter one is seen if it keeps to one side of them for long enough, which takes 35 steps at 2 levels, and is then doubtful. Anything else is blank film, and so is a speck of 1 or 2 steps. A page with more than 8 steps that differ by less than 24 levels is doubtful, and so is one with a band that looks blank, but averages 3 levels over 4 steps.
- A measured width may be 6 steps outside 80 to 192 and still be a page, to allow for blur.
- A blank band under 16 steps wide is plainly a gap only if it has bare margins on both sides, and leaves the film's rims as they are. Otherwise it may be a joint or fog on a page. If it's also under 9 steps wide, it's a boundary only with a page on each side.
- A boundary is certain if it's a gap of 18 steps or more, or a plain gap of 6. One of 3 to 5 steps is certain only if its margins are wide. Any other boundary is flagged if the film would also read as pages without it, however faint or unlikely those are. So two pages that could be one wide page may be doubtful even with a gap of 5 steps between them.
- A doubtful stretch goes on to a boundary that the film can't do without, within README.md's limits.
- A page is doubtful if it has a band of 4 steps with no print that's plain to see, and room for a page on either side of it. A joint, fog or noise there could hide a seam.
- Doubtful pieces with less than 64 steps of blank film between them are one stretch.
- Where a doubtful stretch touches a page, its slice at that edge is 1 step wide, so that the picture shows 128 steps of the page.
- The lamp brings the brightest reading to 240 of 255, and goes up to 800%. It's metered on the page, or in doubt on the whole picture.
- The film is jammed if 16 moves don't get it to where it should be. A stuck glass isn't tried again.
- The camera is simulated, so no image files are written.
- A retake or a resume takes a list as malformed unless the program could have printed it like that. Each row is centered and at most 256 steps wide, and the doubtful lines, the retired runs and the summary's counts agree with the rows. Lines may end in CR LF, and the last needs no line end.
- A group's page "is a `retaken` row" if one has the same START and END. A group that's done still has its lines checked, but not against the rows or the step.
- The film between two rows that don't touch belongs to neither. It needs no page or blank, and it ends a run of uncovered steps.
- A blank may overlap a page, lie outside its group's rows or go past the reel's end.
- A retake winds no further than its last page. If the glass sticks after a picture, that picture counts, and the exit code is 1 even if it was the last.
- A resume judges the film on the way to its step just as a scan does, so it goes on as that scan would have. The rest of a doubtful stretch stays doubtful, even if it's as wide as a page, or its first part has been retaken.
- If a resume's step is inside a page, as it may be with another reel's LIST, the rest of that page is doubtful. If doubt touches LIST's last row, and that's a page or a retaken page, the slice there is 1 step wide.
- A doubtful line names consecutive numbers. So a stretch that's resumed after a retake has used some gets two lines, and counts as two in the summary. A retake still takes it as one, and a group has to have both parts.
- An older version's LIST may have a retaken row beyond its step. A resume lists that page again, unless both pictures would have the same position. If the row falls among a stretch's slices, a retake takes those on either side of it as two stretches. For rule 13, it refuses a file in which a group with no pages drops that row, while another retakes one side.
- A resume refuses a LIST that doesn't leave a frame number for each step still to be scanned. The numbers end at 2^63 - 2. A retake refuses a page that has no number left, even if that breaks rule 13, since a fault may use some up.
