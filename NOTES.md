# Notes
## Rules that must always hold
1. I freeze or scorch only by the sun's height where my kingdom really is, in this season, and the map's seam makes no difference.
2. A field gives me its whole stock, once, and nothing more until a full day has passed.
3. My kingdom only ever walks west, never onto a mountain or a sea, and never into a place with no way on.
4. Dawn outruns me at either pace at the equator, where the harvests are best, and near the poles I have time to rest.
5. My reign ends when the stores give out, and not before.
6. The chronicle shows the route that I really walked, lap by lap.
7. If I'm safe and touch no key, frost or heat comes at just the minute that the warning gave, unless my reign ends first. If there's no warning, nothing spoils for two hours.
8. If the paused line says only that I can set a course and go on, I'm safe, and my way is open.
9. A reign that I put down and take up again goes on exactly as if I had only paused. That holds for a file that an older build saved, too.
10. The annals hold my five best finished reigns on each planet, each once, with its chronicle.
11. No crash, failed save or second window costs me anything that was already saved.
12. The legs pay once for each step that's quickened, and never more than they have.
13. A frozen terminal never costs me a reign, once the game can tell that it's frozen. It can only tell when whatever lies between it and my screen is full, so behind a connection that buffers a lot, the clock runs on for longer.

## Other rules
### The planet
- The map runs from 72°N to 72°S in 19 rows, and around in 48 columns. Its top and bottom rows have no fields, and the kingdom can't go beyond them.
- A reign starts at sunrise on the spring equinox, at 32°N on the seam, with 60 sacks. The axis tilts by 24°.

### The march
- Every step goes west, northwest or southwest, and may pass diagonally between two obstacles. A change of course takes effect when the present step ends, but a camp stops the kingdom at once. Steering breaks camp.
- If the kingdom can't veer toward its course, it goes straight on. If that's barred too, it stands, which counts as resting and costs the legs nothing at either pace. It drops its course at once, even in camp or while paused.
- The legs are at their slowest after 36 hours of marching, and an hour of rest undoes ten.
- A forced step's time is set by the legs as they are before they pay. It keeps that time if a camp interrupts it.
- The pace can be forced on legs that can't pay, and eases only as the next step begins. Marching on, by Space or ←, never changes the pace.

### The stores
- The people eat about 43 sacks on the first day, and about 6 more on each day after, so every reign ends. The stores have no limit.
- Frost or heat spoils about 2 sacks an hour at the edge of the strip, and a quarter of a sack more for each degree beyond it.
- A field is reaped on arriving, in any climate. Waiting on it reaps nothing, and crossing its stubble doesn't delay its next crop.

### The screen
- The herald tells of the first of these that applies: a barrier, frost or heat, a warning, the camp, a harvest, a forced march, and the latitude. It's bold for just the first three.
- A barred kingdom is told which way to steer, and then the warning or what it's losing, with no advice about the loss.
- A warning is given even if the stores will give out before its time.
- In heat after noon, the herald's advice is to camp for the dusk, even where marching on would be quicker. Advice need only work.
- The sun's gauge gives the nearest degree, but at least 29° above in heat, and at least 11° below in frost.
- Outside the maps, the colors of frost, mild and heat are drawn on the chronicle's dark paper. The legs' green and a dialog's border are the terminal's own colors, and the page behind a dialog is dimmed, so none of those is held to a contrast of 4.5 to 1.
- A title that wouldn't fit in 80 columns, for a very long planet number, leaves out "The Chronicle of".
- Time stands still in the help, in the chronicle, in the annals and at the questions that q asks.
- A chronicle in the annals opens at its last lap, and isn't called a new best. The annals have no key that leads straight to the map, but q works there.

### Leaving
- q asks nothing after a reign, or in the help at minute 0. It tries once more to save whatever isn't saved, and quits even if that fails.
- Quitting with q prints the planet's number and the present reign's totals, if that reign has begun. "Saved." follows only if it's unfinished and everything was saved. Ctrl-C and signals print nothing, unless the save fails.
- Giving a reign up is saved at once, so a crash doesn't bring it back.
- A freeze alone doesn't save. After q and y or Ctrl-C, the game saves at once, and exits when the terminal reads again. After a signal the terminal has 3 seconds to do that, and then the game ends and leaves its screen there.

### What's kept
- Plain `dawn` takes up the latest reign that it can read, by the computer's clock, and passes over a damaged file in silence. If that planet is open in another window, it's refused. With none to take up, it draws a planet as `--new` does, and that's never one that's open in another window.
- A finished reign that couldn't be saved is tried again with each later save, even after n. Its planet stays open in that window until then.
- "not saved" stays up when the reign that couldn't be saved is given up. If nothing else is unsaved, leaving then asks no second question and reports no failure.
- A save is never made over a file that was damaged or changed, by another window or anything else, since this window read it. That counts as a failed save.
- A planet's file that's there but can't be read is refused as a damaged one is. `--annals` doesn't say "No reigns yet." if it met either.
- A state folder counts as one that can't be read if it can't be listed, if its files can't be reached, or if a folder above it can't be entered.
- An ordinary file in the state folder's place counts as no folder, and so does having neither XDG_STATE_HOME nor HOME name one. There are then no reigns, and the game plays but can't save.
