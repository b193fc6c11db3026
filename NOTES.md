# Notes
## Rules that must always hold
1. I freeze or scorch only by the sun's height where my kingdom really is, in this season, and the map's seam makes no difference.
2. A field gives me its whole stock, once, and nothing more until a full day has passed.
3. My kingdom only ever walks west, never onto a mountain or a sea, and never into a place with no way on.
4. Dawn outruns me at either pace at the equator, where the harvests are best, and near the poles I have time to rest.
5. My reign ends when the stores give out, and not before.
6. The chronicle shows the route that I really walked, lap by lap.
7. If I touch no key after a warning, that frost or heat comes at just the minute it gave, unless my reign ends first.
8. If I'm safe and there's no warning, I can touch no key for two hours and nothing spoils.
9. A reign that I put down and take up again goes on exactly as if I had only paused.
10. The annals hold my five best finished reigns on each planet, each once, with the route that I really walked.
11. No crash, failed save or second window costs me anything that was already saved.
12. The legs pay once for each step that's quickened, and never more than they have.
13. If I never press f, every reign goes as it did before there was a forced march, including those that I'd already saved.
14. A frozen terminal never costs me a reign.
15. If the paused line says only that I can set a course and go on, I'm safe, and my way is open.

## Other rules
- The map runs from 72°N to 72°S in 19 rows, and around in 48 columns. Its top and bottom rows are open ice with no fields, and the kingdom can't go beyond them.
- On every planet, the equator and both poles can be reached from any open ground, though it may take several laps.
- Every step goes west, northwest or southwest, and may pass diagonally between two obstacles. A change of course takes effect when the present step ends, but a camp stops the kingdom at once.
- If the kingdom can't veer toward its course, it goes straight on. If that's barred too, it stands and counts as resting. It drops its course at once, even in camp or while paused, so one key toward an open side gets it moving. Steering breaks camp.
- A reign starts at sunrise on the spring equinox, at 32°N on the seam, with 60 sacks. The axis tilts by 24°.
- Dusk is as safe as dawn, since the sun's height alone decides.
- The people eat about 43 sacks on the first day, and about 6 more on each day after, so every reign ends. The stores have no limit.
- Frost or heat spoils about 2 sacks an hour at the edge of the strip, and a quarter of a sack more for each degree beyond it.
- A field is reaped on arriving, in any climate. Waiting on it reaps nothing, and crossing its stubble doesn't delay its next crop.
- The legs are at their slowest after 36 hours of marching, and an hour of rest undoes ten.
- A forced step's time is set by the legs as they are before they pay. With exactly two hours left they can still pay.
- The pace can be forced on legs that can't pay, and eases only as the next step begins. Standing at a barrier costs nothing, and rests the legs at either pace.
- Marching on, by Space or ←, never changes the pace. A forced step that a camp has interrupted keeps its time, and isn't paid for again.
- The news of a harvest comes before "Forced march!".
- A warning is given even if the stores will give out before its time. It takes the place of "In camp", and of the news of a harvest or of the pace.
- A barred kingdom is told which way to steer, and then the warning. In frost or heat it's told what it's losing instead, with no further advice.
- In heat after noon, the herald's advice is to camp for the dusk, even where marching on would be quicker. Advice need only work.
- The herald is bold just when it warns, or the kingdom is freezing, scorching or barred.
- Outside the maps, frost, mild and heat keep their colors and are drawn on the chronicle's dark paper. The legs' green and a dialog's border are the terminal's own colors, and the page behind a dialog is dimmed, so none of those is held to a contrast of 4.5 to 1.
- The sun's gauge gives the nearest degree, but at least 29° above in heat, and at least 11° below in frost.
- Each of the herald's lines fits in 80 columns, and so does the paused line.
- A lap runs from the seam to the seam, however long it takes.
- Time stands still in the help, in the chronicle, in the annals and at the questions that q asks during a reign.
- Keys act at once behind a frozen terminal, so q and y or Ctrl-C saves then, and the game exits when the terminal reads again. A freeze alone doesn't save.
- After a signal, a frozen terminal has 3 seconds to read again. If it doesn't, the game ends and leaves its screen there.
- Quitting with q prints the planet's number and the present reign's totals, if that reign has begun. "Saved." follows only if it's unfinished and everything was saved. Ctrl-C and signals print nothing, unless the save fails, and then the exit status is 1.
- Giving a reign up is saved at once, so a crash doesn't bring it back.
- After a reign, q asks nothing. If the reign couldn't be saved, q tries again and quits, with the reason and exit status 1.
- Plain `dawn` passes over a damaged file in silence, and takes up the latest reign that it can read.
- "The one saved last" goes by the computer's clock. If that planet is open in another window, plain `dawn` is refused. With none to take up, it draws a planet as `--new` does, and that's never one that's open in another window.
- A chronicle in the annals opens at its last lap, and isn't called a new best. The annals have no key that leads straight to the map, but q works there.
- A title that wouldn't fit in 80 columns, for a very long planet number, leaves out "The Chronicle of".
- A finished reign that couldn't be saved is tried again with each later save, even after n. Its planet stays open in that window until then.
- A save is never made over a file that was damaged or changed, by another window or anything else, since this window read it. That counts as a failed save.
- A planet's file that's there but can't be read is refused as a damaged one is. `--annals` doesn't say "No reigns yet." if it met either.
- A state folder counts as one that can't be read if it can't be listed, if its files can't be reached, or if a folder above it can't be entered. An ordinary file in its place, or a broken link above it, counts as no folder.
