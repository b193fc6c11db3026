# The Kingdom of Dawn
A terminal game. Your kingdom freezes by night and scorches by day, so it walks west forever. Steer it around mountains and seas, keep it in the strip of sunrise, and reap what you can. When the stores give out, the reign's route is drawn as a chronicle of laps.

    stet build
    tmp/main           # the reign that was saved last, or else a random planet
    tmp/main 42        # planet 42, which is the same every time, and its unfinished reign
    tmp/main --new     # a random planet on which nothing is kept
    tmp/main --annals  # print every reign that's kept

It's made for a UTF-8 terminal of at least 80 by 24, light or dark. With fewer than 256 colors, or with NO_COLOR, it's drawn in monochrome, and the safe strip is the dotted ground.

| Key | What it does |
|-|-|
| ↑ ↓, w s, or k j | Move the course a row north or south. `‹` marks the way that the kingdom will take |
| Space | Camp, or march on. Also →, d or l to camp, and ←, a or h to march |
| f | Force the pace, or ease it. In camp it also breaks camp |
| p | Pause. You can still set a course and a pace, and see whether it brings a warning |
| c | Open the chronicle, where ↑ and ↓ choose a lap |
| b | In the chronicle, open the annals. ↑ and ↓ choose a reign, Enter opens its chronicle, and Escape goes back a page |
| r, n | After a reign, begin again on the same planet or a new one |
| q | Quit. During a reign it asks first: y saves and quits, n reigns on, and g gives the reign up for good and begins afresh |
| ? | Help |

## How to last
- You're safe while the sun is between 10° below the horizon and 28° above it. Outside that, the stores spoil, and faster the farther out you are.
- A field holds 9 sacks at the equator and 1 near the poles. Step on it to reap it all. It grows back in 24 hours.
- At the ordinary pace, dawn outruns you in the tropics. So get ahead at a high latitude, dive for a harvest, and climb out before the heat comes.
- Marching tires the legs. In camp they recover, and the people eat half as much.
- A day takes 43 seconds, and a year has eight days. In summer a pole's noon scorches, and in winter it's frozen for most of the day.

## The forced march
Press f to spend your legs on speed. The second line says "Forced" in place of "Legs" until you press f again or make camp. Steering doesn't ease the pace, nor does standing at a barrier.
- A step that begins at a forced pace takes three quarters of its minutes, rounded up. A step that's under way keeps its time.
- As each forced step begins, the legs lose two hours of their 36, and they tire by the minute as well. With less than two hours left, the step is an ordinary one, and the pace eases.
- Dawn still outruns you at the equator. It crosses a cell in 30 minutes, and a forced step along, onto or off the equator takes at least 31, at the same cost. So hurry a row or more away from it.
- The people eat the same at either pace.

## The herald's warning
While you're safe, the herald warns just when frost or heat would come within two hours if you pressed no more keys. It follows your real march, with its turns, its pace, its tiring legs and any stand at a barrier, or your stay in camp. Two hours pass in under four seconds.

    Heat in 1:20.
    Frost in 0:45. Camp.

The time runs until the first minute that would spoil something. "Camp." on the march, or "March on." in camp, is added if that one order would keep you safe through that minute. If there's neither, try another course. The warning also follows "Paused", so you can stop the clock and steer until it goes away.

In frost or heat, "Paused." is followed by what you're losing. At a barrier it says which way to steer, and then any loss or warning.

    Paused. Barred! Steer south. Scorching! Losing 6 sacks an hour.

## Keeping your reigns
Each planet keeps one unfinished reign. It's saved by q and y, by Ctrl-C, by Ctrl-Z, by SIGTERM, by closing the terminal, and at the start of each day in case of a crash. It's taken up paused, at the minute it was saved. A reign at minute 0 isn't saved.

If the terminal stops taking output, as a stalled connection does, the clock stands still, and goes on from there when it reads again. Keys and signals still act. The game can only tell once whatever lies between it and your screen is full, so behind a connection that buffers a lot, the clock runs on for longer.

When the stores give out, the reign enters its planet's annals, which keep the five best with their whole chronicles. The longer in minutes ranks higher, then the one that reaped more, then the one that ended first. A reign that was given up never enters.

Everything is kept in `$XDG_STATE_HOME/dawn`, or else in `~/.local/state/dawn`. Planet 42's reigns are in planet-42.reigns, and planet-42.lock is an empty file that a window locks.
- A planet that's open in one window is refused in another. Other planets and `--annals` still work.
- A planet whose file is damaged is refused, and the file is named and left alone. Move it away to play there again. `--annals` names it, lists the rest and exits with 1.
- If the state folder is a link that leads nowhere, or can't be read, `dawn`, `dawn 42` and `--annals` name it and exit with 1. `--new` still plays.
- A missing disk can still look like no reigns, since a folder that simply isn't there has none. That happens if the disk is mounted at the state folder or above it, or if the link to it is above it.
- Files from before the forced march are read as they were. An older build can't read what this one saves, and calls it damaged.
- If a save fails, the game goes on, and the top line says "not saved" until one succeeds. Leaving with anything unsaved prints the reason and exits with 1.

## What's proved
- Each minute the stores gain the harvest that's due, and lose only that minute's food and what the sun spoils. Something spoils exactly when the sun, at the kingdom's place and time, is outside the safe strip. During a step, that place is as far between the two cells as the step has gone. The sun's height is the same on each side of the seam.
- Stepping on a field yields its whole stock if it hasn't yielded in the last 24 hours, and otherwise nothing. No other row's fields are as rich as the equator's.
- The kingdom never stands on a mountain or a sea. Each step leads one column west, veers toward the course if it can, and takes the time that was set when it began. The kingdom stops only in camp or when its way is barred, and then one side or the other is open, and one order that way gets it moving. There's an open side because each planet is checked for dead ends as it's made.
- Less than 16° from the equator, the dawn is faster than the kingdom in every minute of an ordinary step, however fresh the legs. In a forced step along, onto or off the equator, the kingdom is never faster than the dawn, and is slower over the whole step.
- At 64° or beyond, the kingdom marches fast enough for a lap in 18 hours, however tired the legs. The ice at 72° is open all the way around.
- A step is quickened just when it begins at a forced pace with at least two hours left in the legs. It takes three quarters of the ordinary time, rounded up, or 31 minutes where that would keep up with the dawn at the equator, and is always quicker than an ordinary one. The legs pay two hours as it begins, and at no other time, and never more than they have.
- A fresh reign isn't forced, and only the order to change pace forces it. It eases just by that order, by making camp, or as a step begins that the legs can't pay for. Without that order, every step takes the ordinary time and the legs only tire by the minute.
- Time runs until the stores are empty, and then neither a minute nor an order changes anything. The passing of time opens the chronicle then, and not before.
- The chronicle gains each cell that the kingdom reaches, with the sacks reaped there. It counts each minute once, and as rest, frost or heat just when it was. It never rewrites its route or an earlier step's figures, and splits into laps at the seam with nothing left out.
- If you're safe and give no more orders, something first spoils at just the minute of the herald's forecast, and by the frost or heat that it named, unless the reign ends first. If it forecasts nothing, nothing spoils for two hours. When it finds that camping or marching on would keep you safe through that minute, that's true.
- If the paused line says only that you can set a course and go on, nothing is spoiling and your way isn't barred. What it says otherwise is only tested.
- The screen is given the right facts: what each field would yield now, which way the kingdom will walk, and which sides are open when it's barred. The sun's needle is put on a mark of the true climate, and the sun's figure is a safe one just when the kingdom is safe.
- A save takes an unfinished reign as it stands, once it's past minute 0, and changes neither it nor the annals. A planet's reigns, turned into bytes and back, are the same in every part. The reign that's taken up is the one that was read, paused on the map.
- The annals hold at most five finished reigns, in order of rank. A reign goes in whole, above just those that it outranks, and only a sixth is dropped. No place ever goes to a shorter reign than it had.
- A reign enters the annals, if it's among the best five, in the minute that it ends and in no other, and is then no longer unfinished. This is proved of one minute's step. That the running clock always takes that step is only tested.
- Giving a reign up removes it and leaves the annals as they were.
- A planet that's asked for or taken up opens only after its folder has been looked into, and with just what was read of its file. Telling a folder that's out of reach from one that isn't there is only tested.
- A save first locks the planet and reads its file. It replaces or removes the file only if this window has already seen what's in it. That the lock is still held as it writes, and that reading notices a damaged file, are only tested.
- A save that has something to write counts as made just when it was written. That a save goes ahead when nothing is wrong is only tested.
- `--annals` only reads.

## Where the proofs stop
- They take the sun's height as given, since it's worked out in floats. Every height is checked at run time to be within a right angle.
- They say when something spoils and that the people always eat, but not how much of either, nor the exact stock of a field or minutes of an ordinary step.
- They end before anything is drawn, and start after a key has become an order.
- Saving, giving up and entering the annals are proved of the reigns that the window holds in memory. The proofs don't cover when a save is made, that a planet's bytes go to its own file and come back from it, or what the disk and its locks do.
- They don't show that the drawing of planets ever finds one that passes its checks.

## What's only tested
- The sun's height is compared with a separate model of a tilted globe, the stores with a plain ledger, and the time of every step on one planet with a table, and with its forced time.
- The map is compared, character by character, with the land and the light at each place, in every season and across the seam. The strip is checked to show without color, and in 256 colors.
- Outside the maps, each color that the game chooses is measured for a contrast of 4.5 to 1, on white and on black, and in 256 colors.
- The chronicle's page, with its route, marks and figures, is compared with a separate diary of the reign.
- The gauges, the herald, the keys and the command line are tried on a simulated terminal. One script plays the built program.
- A terminal that freezes is simulated, with random keys and each way of leaving, and a second script freezes the built program's.
- The paused line, the words of a warning, and that its advice is given whenever it would work, are compared with reigns that are played on from random places and times. The advice to camp for the dusk or the dawn is followed in every row and season. The herald's lines and the paused line are measured against 80 columns.
- A planet is checked as it's made for a way from all open ground to both poles. That check is tested against a separate search.
- Saving, taking up, the refusals and `--annals` are played on a simulated machine, with kills, power cuts, a failing disk, signals during a save and two windows at once. A reign that's taken up is compared with one that was only paused.
- Broken links and each mode of the state folder are put in the way of a saved reign.
- A file that was saved before there was a forced march is listed, taken up and played to its end.
- A file is cut and changed at every byte, to see that the damage is noticed.
- Which reign was saved last, which planet is drawn, the pages of the annals and "A new best!" are tried on examples, and each page is measured against 80 by 24.
- The tropics have the most to reap. A robot plays whole reigns to check that harvesting them beats hiding at a pole.

## The code
| In src/ | What it has |
|-|-|
| sky, globe, planet | The sun and seasons, the wrapping grid, and the land |
| legs, kingdom, fields, upkeep, chronicle | One part of the rules each |
| reign | One game, a minute at a time |
| forecast, proofs/forecast | The frost or heat that's coming, and the proof that it comes |
| annals, book | A planet's five best reigns, and all that's kept of it, as bytes |
| shelf, open_book | The files and locks, and the rule for saving over a file |
| app, view | The pages and the keys |
| map_view, gauges, chronicle_view, words | What the pages show |
| backlog | What's drawn and the terminal hasn't yet taken |
| main | The command line and the terminal |
