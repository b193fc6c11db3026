# The Kingdom of Dawn
A terminal game. Your kingdom freezes by night and scorches by day, so it walks west forever. Steer it around mountains and seas, keep it in the strip of sunrise, and reap what you can. When the stores give out, the reign's route is drawn as a chronicle of laps.

    stet build
    tmp/main        # a random planet
    tmp/main 42     # planet 42, which is the same every time

It's made for a UTF-8 terminal of at least 80 by 24. With fewer than 256 colors, or with NO_COLOR, it's drawn in monochrome, and the safe strip is the dotted ground.

| Key | What it does |
|-|-|
| ↑ ↓, w s, or k j | Move the course a row north or south. `‹` marks the way that the kingdom will take |
| Space | Camp, or march on. Also →, d or l to camp, and ←, a or h to march |
| p | Pause. You can still set a course |
| c | Open the chronicle, where ↑ and ↓ choose a lap |
| r, n | After a reign, begin again on the same planet or a new one |
| ?, q | Help, quit |

## How to last
- You're safe while the sun is between 10° below the horizon and 28° above it. Outside that, the stores spoil, and faster the farther out you are.
- A field holds 9 sacks at the equator and 1 near the poles. Step on it to reap it all. It grows back in 24 hours.
- Dawn outruns you in the tropics. So get ahead at a high latitude, dive for a harvest, and climb out before the heat comes.
- Marching tires the legs. In camp they recover, and the people eat half as much.
- A day takes 43 seconds, and a year has eight days. In summer a pole's noon scorches, and in winter it's frozen for most of the day.

## What's proved
- Each minute the stores gain the harvest that's due, and lose only that minute's food and what the sun spoils. Something spoils exactly when the sun, at the kingdom's place and time, is outside the safe strip. The time of day at a longitude is the same on each side of the seam.
- Stepping on a field yields its whole stock if it hasn't yielded in the last 24 hours, and otherwise nothing. No row's fields are as rich as the equator's.
- The kingdom never stands on a mountain or a sea, and each step leads one column west. It stops only in camp or when its way is barred, and then one side or the other is open. That last holds because each planet is checked for dead ends as it's made.
- The time set for a step at the equator is longer than the dawn takes. The time set for a straight lap at 64° or beyond leaves six hours to rest, however tired the legs.
- Time runs until the stores are empty, and then a minute changes nothing.
- The chronicle gains each cell that the kingdom reaches, never rewrites its route, and splits into laps at the seam.

## What's only tested
The sun's height itself is compared with a separate model of a tilted globe. Also only tested are the kingdom's position between two cells, that a step takes the time set for it, the chronicle's hours and sacks, the screens and the keys. A robot plays whole reigns to check that harvesting the tropics beats hiding at a pole.

## The code
| In src/ | What it has |
|-|-|
| sky, globe, planet | The sun and seasons, the wrapping grid, and the land |
| legs, kingdom, fields, upkeep, chronicle | One part of the rules each |
| reign | One game, a minute at a time |
| app, view | The pages and the keys |
| map_view, gauges, chronicle_view, words | What the pages show |
| main | The command line and the terminal |
