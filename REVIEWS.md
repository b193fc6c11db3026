# Reviews

## 2027-01-07, at d1062e6
I played the built program on a pseudo-terminal. I tried odd planet numbers, state folders, terminal types and sizes; each signal, two at once, Ctrl-Z and closing the terminal; a second window; a file that was cut short, copied to another planet, replaced during play, reached through a link, or saved before the forced march; pipes, held keys, and 13 minutes of random keys and resizes. Through tests that I didn't commit, I made 20,000 planets and tried the herald's advice in 399 reigns. I found two bugs, and both need a terminal that has stopped reading.

### Bugs
Both begin the same way. With an empty state folder, run `dawn 1` on an 80 by 24 pseudo-terminal, with TERM=xterm-256color. Press Enter, and read its output for 2 seconds. Then keep the terminal open but stop reading from it, as a frozen terminal or a stalled connection would, and wait 3 seconds.

1. **SIGTERM loses the reign if the terminal has stalled.**
   - Input: send SIGTERM, and go on not reading. SIGHUP does the same.
   - Right answer: `dawn --annals` lists planet 1 as unfinished, at about 2 hours. README.md says that SIGTERM saves the reign, and that leaving with anything unsaved prints the reason and exits with 1.
   - What it did: it died by the signal 12 seconds later, and `dawn --annals` said "No reigns yet." Where there was an earlier save, that one was kept, and the play since then was lost.
   - The reign was saved if reading began again within 4 seconds of the signal, and lost at 6 or 9. It was also saved when the game was paused, after Ctrl-S, on a terminal that was only slow (1 KB a second), and on closing the stalled terminal. I couldn't bring it about in tmux by stopping its server for 4 or 10 seconds, and don't know why.

2. **If the terminal has stalled, the reign runs on to its end after p, q or Ctrl-C.**
   - Input: press p, or q and then y, or Ctrl-C. Wait 30 seconds, and begin reading again.
   - Right answer: the reign is paused, or saved as unfinished, at the 2 or 3 hours that it had when the key was pressed. README.md says that these keys pause or save, and with a terminal that reads, they do.
   - What it did: the clock ran on while the key waited, and the stores gave out. `dawn --annals` said "Planet 1, no. 1. Reigned for 12 hours: 0 laps walked, 9 sacks reaped.", and there was no reign left to take up.

### For the owner to decide
README.md or NOTES.md names or allows each of these. I tried them, and they could hurt a player.

- **A state folder that's out of reach at the start looks empty.** With `$XDG_STATE_HOME/dawn` as a link to a folder that's away, as on a disk that isn't mounted, `--annals` says "No reigns yet." and exits with 0, and `dawn 1` begins afresh with no warning. When the folder is back, the old reigns are safe, but the new one can never be saved. The reason given is that another window saved the planet, though there was none. Restoring a backup during play ends the same way.
- **A forced march at the equator costs in full and buys almost nothing.** This is the open question in NOTES.md. A step on fresh legs takes 31 minutes in place of 33, where the ticket's three quarters would be 25. Fifteen forced steps drain the legs to save 31 minutes, and by the twentieth step only 8 of those are left. README.md warns of it, but the help and the herald don't.
- **While saves are failing, q after a reign drops that reign without asking.** It does print the reason and exit with 1. A reign that's given up at such a time comes back at the next start.
- **If the state folder is removed during play, a second window can open the same planet.** Once that one has saved, the first can't.
- **"Camp." or "March on." may put the harm off by only minutes.** Of 10,987 pieces of advice, 331 bought 10 minutes or less, which is a third of a second. None was false.
- **A planet's file that's a link to another folder is refused.** The message says "access is denied" and speaks of package.stet, which a player can't act on. Nothing is lost, and a link to the whole state folder works.

## 2027-01-07, at 778e552
I looked where the review above didn't, and found no new bug. Its two bugs are still open, since the code hasn't changed.

All of this was tried on the built program, on a pseudo-terminal:
- **Job control.** Ctrl-Z, followed by `bg`, `kill`, `exit` or closing the terminal. The clock stood still, and the reign was saved each time.
- **Long reigns.** A robot that I didn't commit played reigns of up to 22 days and 23 laps, with the forced pace. I took one up, paged through its chronicle and the annals, and let it end in fourth place among five others.
- **The build from before the forced march.** Both builds list 45 reigns that it wrote in the same words. Five unfinished ones, taken up and steered alike in both, ended with the same chronicle. The older build calls a new file damaged and leaves it alone, as README.md says.
- **Real saves, interrupted.** 150 kills and 120 SIGTERMs, each within about 12 ms of y or g, on a planet with full annals. Nothing that was saved was lost.
- **The state folder.** A limit on file size; a folder, a pipe or a dangling link in place of a planet's file; stray files; paths with spaces, a newline or bytes that aren't UTF-8; and the folder swapped for a copy during play.
- **Keys and the clock.** Pastes, other encodings of the arrows, Alt and broken escape sequences. A reign took the same real time at 80 by 24, at 400 by 120, and with a key held.

### For the owner to decide
None of these breaks a written rule, and none loses anything.

- **The herald's warning is pale yellow on the terminal's own background.** It's drawn in rgb(255, 214, 110), or color 221, and sets no background. On a white terminal that works out to a contrast of 1.4 to 1, for a line that has to be read in under four seconds. NO_COLOR avoids it.
- **"Paused" reads the same in frost or heat as when all is safe.** NOTES.md allows this. On planet 1, press no key until it scorches, then q and y. `dawn 1` opens on "Paused. You can set a course, and press p to go on.", though the kingdom is barred and the sun is at 42°. README.md teaches that no warning after "Paused" means safety, and here the line gives neither the loss nor the barrier. The sun's gauge does show the heat.
- **"not saved" can stay up when nothing is unsaved.** Let the first save on a planet fail, and give the reign up. The fresh reign says "not saved", though q and y then quit with 0.
- **A save that's dated in the future keeps winning plain `dawn`.** NOTES.md says that it goes by the computer's clock. With planet 3's save dated a day ahead, as after a clock was put back, I saved planet 1, and plain `dawn` took up planet 3.
