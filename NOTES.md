# Notes

## Open questions
- SPEC.md doesn't say where the simulated film comes from. Here it's a text file that describes a reel, and the finder sees that reel only through the sensors.
- SPEC.md gives no sizes. Here a motor step is 0.2 mm, the camera sees 256 steps, and a page is 80 to 192 steps wide. Anything narrower or wider is still captured, as a doubtful stretch, unless it reads like pages. A foldout with a wide gutter may be listed as two pages, and a scrap that touches a page as a part of it, with no flag.
- Does a very short doubtful stretch need more than one capture? Here one of up to 64 steps gets a single flagged capture, which already shows at least 96 steps on either side of it.
- How much doubt is worth how much risk? The sensors can't tell a wide gutter from the seam between two touching pages. So a run of pages may be cut at a gutter with no flag, if its real boundary is hidden or weaker. Flagging every seam would stop that, but would flag all pages that touch. A splice's joint inside a wide gutter reads like a gap, and cuts a page too.
- Should two overlapping pages that fit in one picture be flagged? They show no seam, so here they're listed as one page, as 0.2% of an invented reel's are. Both are whole in the picture.
- Should fog be flagged even where no picture shows through it? Here it isn't, since it then reads just like tape or a change of film. So a fogged page can still be passed over on film with under about 24 levels between clear and dense.
- Is a wide page with a wide gutter near its middle worth a flag? It reads just like two narrow pages that touch, so here both are flagged, unless the recent pages were alike and under 100 steps wide. On such a reel, the wide page is cut in two with no flag. Stopping that would flag every two of its pages that touch.
- Does rule 3 cover a page that's mostly outside a doubtful stretch? Here a stretch's pictures reach 96 steps beyond it, or 128 where it touches a page. To show every page that has a single step in it, they'd have to reach 191, with more captures over its neighbors.

## Rules that must always hold
1. Frame positions strictly increase.
2. No captured frame is numbered twice, and every capture is in the list.
3. A stretch with unclear boundaries is flagged, and is covered by captures that overlap enough for any page in it to be whole in one of them.
4. The film never moves while the glass is closed.
5. A picture is taken only with the film flat under the glass, and stopped at the position that's listed.
6. No page is passed over: film goes uncaptured only where the sensors saw nothing on it.
7. The film reverses only to take back an overrun of the motor.

## Other rules
- The polarity is decided for each frame, since a splice may join negative film to positive. A doubtful frame has that of its own slice, or of the nearest picture if the slice shows no more than noise.
- A picture is seen at once if it differs from the film's rims by 8 levels. A fainter one is seen if it keeps to one side of them for long enough, which takes 35 steps at 2 levels, and is then doubtful. Anything else is blank film, and so is a speck of 1 or 2 steps. A page with more than 8 steps that differ by less than 24 levels is doubtful, and so is one with a band that looks blank, but averages 3 levels over 4 steps.
- A measured width may be 6 steps outside 80 to 192 and still be a page, to allow for blur.
- Two pages that could also be one wide page are doubtful, sometimes even with a gap of up to 5 steps between them, unless the recent pages were alike and under 100 steps wide.
- A page is doubtful if it has a band of 4 steps with no print that's plain to see, and room for a page on either side of it. A joint, fog or noise there could hide a seam.
- Doubtful pieces with less than 64 steps of blank film between them are one stretch.
- Where a doubtful stretch touches a page, its slice at that edge is 1 step wide, so that the picture shows 128 steps of the page.
- The lamp brings the brightest reading to 240 of 255, and goes up to 800%. It's metered on the page, or in doubt on the whole picture.
- The film is jammed if 16 moves don't get it to where it should be. A stuck glass isn't tried again.
- The camera is simulated, so no image files are written.
