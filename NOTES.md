# Notes
## Open questions
- **Should the herald always say to camp in heat after noon?** It does today, and camping always ends that heat by sunset. But on the summer ice in the first hour after noon, marching back through the noon is quicker: five minutes after midsummer's noon at 72°N, it takes 2:45, and camping takes 4:30. The alternative is to advise whichever ends the heat sooner.

## Rules that must always hold
1. I freeze or scorch only by the sun's height where my kingdom really is, in this season, and the map's seam makes no difference.
2. A field gives me its whole stock, once, and nothing more until a full day has passed.
3. My kingdom only ever walks west, never onto a mountain or a sea, and never into a place with no way on.
4. Dawn outruns me at the equator, where the harvests are best, and near the poles I have time to rest.
5. My reign ends when the stores give out, and not before.
6. The chronicle shows the route that I really walked, lap by lap.
7. If I touch no key after a warning, that frost or heat comes at just the minute it gave, unless my reign ends first.
8. If I'm safe and there's no warning, I can touch no key for two hours and nothing spoils.

## Other rules
- The map runs from 72°N to 72°S in 19 rows, and around in 48 columns. Its top and bottom rows are open ice with no fields, and the kingdom can't go beyond them.
- On every planet, the equator and both poles can be reached from any open ground, though it may take several laps.
- Every step goes west, northwest or southwest, and may pass diagonally between two obstacles. A change of course takes effect when the present step ends, but a camp stops the kingdom at once.
- If the kingdom can't veer toward its course, it goes straight on. If that's barred too, it stands and counts as resting. It drops its course at once, even in camp or while paused, so one key toward an open side gets it moving. Steering breaks camp.
- A reign starts at sunrise on the spring equinox, at 32°N on the seam, with 60 sacks. The axis tilts by 24°.
- Dusk is as safe as dawn, since the sun's height alone decides.
- The people eat about 43 sacks on the first day, and about 6 more on each day after, so every reign ends. The stores have no limit.
- Frost or heat spoils about 2 sacks an hour at the edge of the strip, and a quarter of a sack more for each degree beyond it.
- A field is reaped on arriving, in any climate. Waiting on it reaps nothing, and crossing its stubble doesn't delay its next crop.
- The legs are at their slowest after 36 hours of marching, and an hour of rest undoes ten.
- A warning is given even if the stores will give out before its time. It takes the place of "In camp", and of the news of a harvest or of the pace.
- A barred kingdom is told which way to steer, and then the warning. In frost or heat it's told what it's losing instead, with no further advice.
- Only a safe kingdom is warned, so in frost or heat nothing follows "Paused".
- In heat after noon, the herald's advice is to camp for the dusk.
- The sun's gauge gives the nearest degree, but at least 29° above in heat, and at least 11° below in frost.
- Each of the herald's lines fits in 80 columns, and so does "Paused" with its warning.
- A lap runs from the seam to the seam, however long it takes.
- Time stands still in the help, in the chronicle and at the question that q asks during a reign.
- Nothing is saved. Quitting with q prints the planet's number and the present reign's totals, if that reign has begun. Ctrl-C prints nothing, and r or n discards the last chronicle without asking.
