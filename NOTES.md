# Notes

## Open questions
- SPEC.md doesn't say where the simulated film comes from. Here it's a text file that describes a reel, and the finder sees that reel only through the sensors.
- SPEC.md gives no sizes. Here a motor step is 0.2 mm, the camera sees 256 steps, and a page is 80 to 192 steps wide. Anything narrower or wider is still captured, as a doubtful stretch.
- Does a very short doubtful stretch need more than one capture? Here one of up to 64 steps gets a single flagged capture, which already shows at least 96 steps on either side of it.

## Rules that must always hold
1. Frame positions strictly increase.
2. No captured frame is numbered twice, and every capture is in the list.
3. A stretch with unclear boundaries is flagged, and is covered by captures that overlap enough for any page in it to be whole in one of them.
4. The film never moves while the glass is closed.
5. A picture is taken only with the film flat under the glass, and stopped at the position that's listed.
6. No page is passed over: film goes uncaptured only where the sensors saw nothing on it.
7. The film reverses only to take back an overrun of the motor.
