# The Kingdom of Dawn
The Kingdom of Dawn is a game that you play in a terminal. Your kingdom freezes by night and scorches by day, so it has to walk west forever, keeping to the strip of sunrise as that moves around a small planet. You steer it past mountains and seas, and reap the fields on its way to feed its people. The aim is to reign for as long as you can. When the stores give out, the game draws your route as a chronicle of laps.

## Build it and play a first reign
You need the Stet toolchain, and a UTF-8 terminal of at least 80 by 24, light or dark. Run these commands in this folder. They build the game as `dawn`, put it on this shell's path and start it on planet 1.

    stet build -o tmp/dawn
    export PATH="$PWD/tmp:$PATH"
    dawn 1

The game opens on its help. Press Enter to begin, and then just watch. After three seconds you'll see this, in color:

```text
Day 1 · spring in the north · lap 1                                    32°N 27°W
Stores ■■■■■■·········· 63 sacks, eating 43 a day              Legs ■■■■■■■■■■■■
 . . . .                             . . . . . . . . . . . . . . . . . . . . . .
 . .  ''    /\/\~~~~~~~~              '' . . . .'' . . . . . . . . .'' . . .'' .
~~ .      /\/\  ~~~~~~              ''   . . .'''' .'' . . . :::::::::::::::~~~~
/\~~  ''          ''                      '''' . .'' . . .''::''/\/\''''~~~~~~~~
/\/\~~~~~~~~/\/\~~~~~~''          /\/\  '' .'' .'' . .''''::::::/\/\::~~~~~~~~~~
◄~~~~~~~~~~~/\/\~~~~~~~~    ww  /\/\‹ ‹ ‹w‹.‹♜Λ___ . .ww::::::ww::ww::~~~~~~::::
  ~~~~~~~~~~~~~~~~~~~~  wwww        wwwwww . . . .ww .::::ww/\/\ww::ww~~~~wwww::
  ~~~~ww  ww~~~~~~~~    wwww  wwwwww    ww .ww . . . .::::::/\/\/\wwwwww::wwww::
WWWW    WW    ~~~~  WWWWWW                   . .WW .WW::::/\/\~~~~~~::WWWWWWWWWW
  WW  WW      WWWW  WW  WW/\/\  WWWW  WWWWWW .WW .WWWWWW::WWWW/\/\~~~~~~::::WWWW
WWWW  WW              WW/\/\/\/\WWWWWWWWWWWWWW . .WW .WWWWWW::/\/\~~~~~~~~WWWWWW
ww  wwww        ww  ww    /\/\/\/\wwww    /\/\ww .wwwwww::::::ww::ww~~~~~~~~wwww
ww    wwww            ww    /\/\  wwww    /\/\ .wwww ./\/\::::ww::ww~~~~~~~~~~ww
ww    ww          /\/\          ww  ww  wwwwww . . .ww ./\/\~~~~~~::~~~~~~~~~~::
 .      ''          /\/\      ''  ''''  '' . . . . . . ./\/\~~~~~~~~~~~~~~~~::::
 .                  /\/\        ''~~~~~~~~~~~~~~ . .''''''/\/\~~~~~~~~~~~~::::::
 .                              ''~~~~~~~~~~~~~~~~'' . . ./\/\ :''~~~~::::::::''
 . .    ''                      ''~~~~~~~~~~~~~~ . . .''/\/\ . . . . . . . . . .
 . . .                                 . . . . . . . . . . . . . . . . . . . . .
Sun    frost ░░░░░░────●──────────────░░░░░░ heat  1° below the horizon
Reaped 3 sacks.
↑↓ steer  Space camp  f force pace  p pause  c chronicle  ? help  q quit
```

Your kingdom is `♜Λ`. It's walking to the left, along the way that `‹` marks. The dotted ground is the safe strip, with the night ahead of it and the heat, `::`, behind. `/\` is a mountain and `~~` is a sea. `WW`, `ww` and `''` are fields, from the richest to the poorest. The line above the keys is your herald, who tells you the most pressing thing.

If you press nothing, the kingdom stops at the mountain ahead, and the day overtakes it. About 23 seconds after you began, the stores give out and the chronicle opens. Press q, and the game prints how you did:

    Planet 1. Reigned for 12 hours: 0 laps walked, 9 sacks reaped.

Now run `dawn 1` again, and this time press ↓ when the herald says "Steer south."

With fewer than 256 colors, or with NO_COLOR set, the game is drawn in monochrome, and the dots still show the safe strip.

## Playing
| Command | What it does |
|-|-|
| `dawn` | Takes up the reign that was saved last, or else starts one on a random planet. |
| `dawn 42` | Plays planet 42, which is the same every time, and takes up its unfinished reign if it has one. |
| `dawn --new` | Plays a random planet on which nothing is kept. |
| `dawn --annals` | Prints every reign that's kept. |

| Key | What it does |
|-|-|
| ↑ ↓, w s, or k j | Moves the course a row north or south. |
| Space | Makes camp, or marches on. You can also camp with →, d or l, and march with ←, a or h. |
| f | Forces the pace, or eases it. In camp it also breaks camp. |
| p | Pauses. You can still set a course and a pace, and see whether it brings a warning. |
| c | Opens the chronicle, where ↑ and ↓ choose a lap. |
| b | Opens the annals from the chronicle. There ↑ and ↓ choose a reign, Enter opens its chronicle, and Escape goes back a page. |
| r, n | Begins again after a reign, on the same planet or a new one. |
| q | Quits. During a reign it asks first: y saves and quits, n reigns on, and g gives the reign up for good and begins afresh. |
| ? | Opens the help. |

### How to last
- You're safe while the sun is between 10° below the horizon and 28° above it, at dusk as well as at dawn. Outside that, the stores spoil, and faster the farther out you are.
- A field holds 9 sacks at the equator and 1 near the poles. Step on it to reap it all. It grows back in 24 hours.
- At the ordinary pace, dawn outruns you in the tropics. So get ahead at a high latitude, dive for a harvest, and climb out before the heat comes.
- Marching tires the legs. In camp they recover, and the people eat half as much.
- A day takes 43 seconds, and a year has eight days. In summer a pole's noon scorches, and in winter it's frozen for most of the day.

### The herald's warning
While you're safe, the herald warns you whenever frost or heat would come within two hours if you pressed no more keys. It follows your real march, with its turns, its pace, its tiring legs and any stand at a barrier, or else your stay in camp.

    Heat in 1:20.
    Frost in 0:45. Camp.

The time runs until the first minute that would spoil something. The herald adds "Camp." or "March on." if that one order would keep you safe through that minute. If it adds neither, try another course.

Two hours pass in under four seconds, so press p and steer until the warning goes away. The paused line shows the warning too. It also says which way to steer at a barrier, and what you're losing in frost or heat.

    Paused. Barred! Steer south. Scorching! Losing 6 sacks an hour.

### The forced march
Press f to spend your legs on speed. The second line then says "Forced" in place of "Legs", until you press f again or make camp. Steering doesn't ease the pace, and nor does standing at a barrier. The people eat the same at either pace.

A step that begins at a forced pace takes three quarters of its minutes, rounded up, and one that's already under way keeps its time. As each forced step begins, the legs lose two hours of their 36, and they tire by the minute as well. With less than two hours left, the step is an ordinary one, and the pace eases.

Dawn still outruns you at the equator. It crosses a cell in 30 minutes, and a forced step along, onto or off the equator takes at least 31, at the same cost. So do your hurrying a row or more away from it.

### Keeping your reigns
Each planet keeps one unfinished reign. The game saves it when you press q and y, Ctrl-C or Ctrl-Z, when it gets SIGTERM or you close the terminal, and at the start of each day in case of a crash. You take it up paused, at the minute when it was saved. A reign at minute 0 isn't saved.

When the stores give out, the reign enters its planet's annals, which keep the five best with their whole chronicles. The longer in minutes ranks higher, then the one that reaped more, and then the one that ended first. A reign that you gave up never enters.

Everything is kept in `$XDG_STATE_HOME/dawn`, or else in `~/.local/state/dawn`. Planet 42's reigns are in planet-42.reigns, and planet-42.lock is an empty file that a window locks. Files from before the game had a forced march still open. A build from that time can't read what this one saves, and calls it damaged.

### If something goes wrong
- **The planet is open in another window.** The second window is refused. Other planets and `--annals` still work.
- **A save fails.** The game goes on, and the top line says "not saved" until one succeeds. If you leave with anything unsaved, the game prints the reason and exits with 1.
- **A planet's file is damaged.** The game names the file, leaves it alone and refuses that planet. Move the file away to play there again. `--annals` names it, lists the rest and exits with 1.
- **The state folder can't be read, or is a link that leads nowhere.** `dawn`, `dawn 42` and `--annals` name it and exit with 1, and `--new` still plays. A missing disk can still look like no reigns, since a folder that simply isn't there has none. That happens if the disk is mounted at the state folder or above it, or if the link to it is above it.
- **The terminal stops taking output,** as a stalled connection does. The clock stands still until it reads again, and keys and signals still act. The game can only tell once whatever lies between it and your screen is full, so behind a connection that buffers a lot, the clock runs on for longer.

## How sure each rule is
NOTES.md lists the rules that must always hold. Where this page says that something is proved, Stet has checked it for every input. Where it's only tested, it has been tried on examples or on random inputs.

| Rule | What's proved | What's only tested |
|-|-|-|
| [Frost and heat](#frost-and-heat) | When something spoils | The sun's height, and how much spoils |
| [Fields](#fields) | That each yields whole, and at most once a day | How much each holds |
| [Walking](#walking) | Where each step leads | That both poles can be reached |
| [The race with the dawn](#the-race-with-the-dawn) | Who wins it at the equator and the poles | An ordinary step's exact minutes |
| [Paying for a forced march](#paying-for-a-forced-march) | Its time and its cost | Its key and its words |
| [The end of a reign](#the-end-of-a-reign) | That it comes with the last loaf | How much the people eat |
| [The chronicle](#the-chronicle) | What's recorded | What's drawn |
| [The warning and the paused line](#the-warning-and-the-paused-line) | That the forecast comes true, and that the calm line means safety | The other words |
| [The screen](#the-screen) | Some of the facts that it's given | All that's drawn |
| [Taking a reign up](#taking-a-reign-up) | That a reign survives being turned into bytes | When it's saved, and the file |
| [The annals](#the-annals) | Their order, and entering them | Their pages |
| [Losing nothing that was saved](#losing-nothing-that-was-saved) | That a save checks the file first | Crashes, locks and damage |
| [A frozen terminal](#a-frozen-terminal) | Nothing | All of it |

The proofs start after a key has become an order, and end before anything is drawn. Those about saving, giving up and the annals are about the reigns that a window holds in memory. They don't cover when a save is made, that a planet's bytes go to its own file and come back from it, or what the disk and its locks do.

### Frost and heat
**Proved.** Something spoils exactly when the sun, at the kingdom's place and time, is outside the safe strip. During a step, that place is as far between the two cells as the step has gone. The sun's height is the same on each side of the seam, where the map wraps around.

**Only tested.** The proofs take the sun's height as given, since it's worked out in floats. It's compared with a separate model of a tilted globe, and every height is checked at run time to be within a right angle. How much spoils is compared with a plain ledger.

### Fields
**Proved.** Stepping on a field yields its whole stock if it hasn't yielded in the last 24 hours, and otherwise nothing. No other row's fields are as rich as the equator's.

**Only tested.** The ledger checks each field's exact stock. The tropics have the most to reap, and a robot plays whole reigns to check that harvesting them beats hiding at a pole.

### Walking
**Proved.** The kingdom never stands on a mountain or a sea. Each step leads one column west, veers toward the course if it can, and takes the time that was set when it began. The kingdom stops only in camp or when its way is barred. One side or the other is then open, because each planet is checked for dead ends as it's made, and one order that way gets it moving.

**Only tested.** A planet is also checked, as it's made, for a way from all open ground to both poles, and so to the equator, though that way may take several laps. That check is tested against a separate search. The proofs don't show that the drawing of planets ever finds one that passes its checks.

### The race with the dawn
**Proved.** Less than 16° from the equator, the dawn is faster than the kingdom in every minute of an ordinary step, however fresh the legs. In a forced step along, onto or off the equator, the kingdom is never faster than the dawn, and is slower over the whole step. At 64° or beyond, it marches fast enough for a lap in 18 hours, however tired the legs. The ice at 72° is open all the way around.

**Only tested.** The exact minutes of every step on one planet are compared with a table.

### Paying for a forced march
**Proved.** A step is quickened just when it begins at a forced pace with at least two hours left in the legs. It takes three quarters of the ordinary time, rounded up, or 31 minutes where that would keep up with the dawn at the equator, and it's always quicker than an ordinary one. The legs pay two hours as it begins, and at no other time, and never more than they have.

A fresh reign isn't forced, and only the order to change pace forces it. It eases just by that order, by making camp, or as a step begins that the legs can't pay for. Without that order, every step takes the ordinary time, and the legs only tire by the minute.

**Only tested.** The f key, and what the screen says of the pace, are tried on examples. Every step on one planet is also timed at the forced pace.

### The end of a reign
**Proved.** Each minute the stores gain the harvest that's due, and lose only that minute's food and what the sun spoils. The people always eat something. Time runs until the stores are empty, and then neither a minute nor an order changes anything. The passing of time opens the chronicle then, and not before.

**Only tested.** The ledger checks how much the people eat.

### The chronicle
**Proved.** The chronicle gains each cell that the kingdom reaches, with the sacks reaped there. It counts each minute once, and as rest, frost or heat just when it was. It never rewrites its route or an earlier step's figures, and it splits into laps at the seam with nothing left out.

**Only tested.** Its page, with the route, the marks and the figures, is compared with a separate diary of the reign.

### The warning and the paused line
**Proved.** If you're safe and give no more orders, something first spoils at just the minute of the herald's forecast, and by the frost or heat that it named, unless the reign ends first. If it forecasts nothing, nothing spoils for two hours. When it finds that camping or marching on would keep you safe through that minute, that's true. If the paused line says only that you can set a course and go on, nothing is spoiling and your way isn't barred.

**Only tested.** The words of a warning, whatever else the paused line says, and that advice is given whenever it would work, are compared with reigns that are played on from random places and times. The advice to camp for the dusk or the dawn is followed in every row and season.

### The screen
**Proved.** The screen is given the right facts about what each field would yield now, which way the kingdom will walk, and which sides are open when it's barred. The sun's needle is put on a mark of the true climate, and the sun's figure is a safe one just when the kingdom is safe.

**Only tested.** The map is compared, character by character, with the land and the light at each place, in every season and across the seam. The strip is checked to show without color, and in 256 colors. Outside the maps, each color that the game chooses is measured for a contrast of 4.5 to 1, on white and on black, and in 256 colors. Each page is measured against 80 by 24, and the herald's lines and the paused line against 80 columns. The gauges, the keys, the command line and this page's first reign are tried on a simulated terminal, and one script plays the built program.

### Taking a reign up
**Proved.** A save takes an unfinished reign as it stands, once it's past minute 0, and changes neither it nor the annals. A planet's reigns, turned into bytes and back, are the same in every part. The reign that's taken up is the one that was read, paused on the map. Giving a reign up removes it, and leaves the annals as they were.

**Only tested.** Each way of leaving is played on a simulated machine, and a reign that's taken up is compared with one that was only paused. Two files from older builds, one from before the forced march, are taken up and played to their ends. Which reign was saved last, and which planet is drawn, are tried on examples.

### The annals
**Proved.** The annals hold at most five finished reigns, in order of rank. A reign goes in whole, above just those that it outranks, and only a sixth is dropped. No place ever goes to a shorter reign than it had. A reign enters, if it's among the best five, in the minute that it ends and in no other, and is then no longer unfinished. `--annals` only reads.

**Only tested.** Entering is proved of one minute's step, and it's only tested that the running clock always takes that step. The pages of the annals, "A new best!" and what `--annals` prints are tried on examples.

### Losing nothing that was saved
**Proved.** A planet that's asked for or taken up opens only after its folder has been looked into, and with just what was read of its file. A save first locks the planet and reads its file, and it replaces or removes the file only if this window has already seen what's in it. A save that has something to write counts as made just when it was written.

**Only tested.** It's only tested that a folder that's out of reach is told from one that isn't there, that reading notices a damaged file, that the lock is still held as a save writes, and that a save goes ahead when nothing is wrong. The simulated machine has kills, power cuts, a failing disk, signals during a save and two windows at once. Broken links and each mode of the state folder are put in the way of a saved reign, and a file is cut and changed at every byte.

### A frozen terminal
**Only tested.** A terminal that freezes is simulated, with random keys and each way of leaving. A second script freezes the built program's terminal.

## Working on the game
Run `stet test` as you work. These two commands are the whole check, and take a few minutes:

    stet prove --thorough
    stet test --thorough --scripts

The second also runs the two scripts in test/ on the built program. One of them, test/frozen.py, needs python3.

| In src/ | What it has |
|-|-|
| sky, globe, planet | The sun and seasons, the wrapping grid, and the land |
| legs, kingdom, fields, upkeep, chronicle | One part of the rules each |
| reign | One game, a minute at a time |
| forecast, proofs/forecast | The frost or heat that's coming, and the proof that it comes |
| annals, book | A planet's five best reigns, and all that's kept of it, as bytes |
| shelf, open_book | The state folder with its files and locks, and the rule for saving over a file |
| app, view, leaving | The state of the interface, the pages with their keys, and the ways to leave |
| map_view, chronicle_view, gauges, herald | What the pages show |
| climate_colors, widgets, words | The colors, the line of keys and the wording that the pages share |
| backlog | What's drawn and the terminal hasn't yet taken |
| main | The command line and the terminal |

A module's tests are beside it, in a .tests file of the same name, and the longer files have a heading for each rule. A rule that spans several modules has a file of its own.

| In src/ | What it tests |
|-|-|
| keeping/taking_up.tests | A reign that's put down and taken up, and old files |
| keeping/nothing_lost.tests | Crashes, power cuts and two windows at once |
| keeping/failed_saves.tests | What the player is told when a save fails |
| keeping/opening.tests | Which planet the command line opens |
| keeping/refusals.tests | Damaged files, and a state folder that's out of reach |
| forced_march.tests | The f key |
| frozen.tests | A terminal that stops reading |
| balance.tests | Whole reigns, played by a robot |
| readme.tests | The first reign on this page |

The helpers that tests share are in src/testing/. A `Player` plays the view alone, which is quick, and a `Window` runs the whole program on a simulated machine. The spec functions and the tests' models repeat the game's code on purpose, so keep them apart from it.
