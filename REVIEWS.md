# Reviews

## 2027-01-09, at 60e7258

One small bug, which loses no play. No score, count or suggestion was wrong.

### Bug: after a crash, an address with no number doesn't resume what was played last

- **Input.** Open `?troupe=2`, set one show height, and close and reopen the browser. Open
  `?tour=1`, take one practice kick and set two show heights. Wait 2 seconds, and kill the browser
  with SIGKILL, as test/crash.py does. Start it with the same profile, and open the page with no
  number in its address, as a bookmark would.
- **The right answer** is tour 1, with its kick and its two heights. README.md says that "an address
  with no number resumes whichever you played last, if it's unfinished", and that the last moves
  come back a moment after the page opens.
- **What it did.** It opened troupe 2, put `?troupe=2` in the address, and was still there 5 seconds
  later, in 3 runs of 3. By then "Your evenings" listed "Tour 1, Night 1" first.
- **Also seen.** With nothing saved before the tour, it opened a random new troupe, so the tour
  looked lost. In one longer sitting it went wrong with a kill 30 seconds after the last move, and
  in a short one it was right after 10. It's right after a clean close, with `?tour=1` in the
  address, and on a second visit with no number.

### For the owner to decide

README.md gives each of these as a rule or a limit. Each was tried, and could hurt a player.

1. **An unfinished tour never counts in the summary.** With two shows danced and nothing else saved,
   there's no summary. The ticket asks for the kicks of "every saved evening and tour", keeping up
   "as I play". Counting them sooner would give the talents away. The help says so, but "Your
   evenings" doesn't.
2. **One wrong digit can cost an undamaged evening, with no warning.** Begin troupe 12, finish
   troupe 13, and change the saved 12 to 13. Troupe 13's 81% becomes "In practice", and its kicks
   leave the summary. That follows the rule for a troupe that's saved twice, though "a damaged
   evening never costs you one that can be read".
3. **One move in a tab with a build from before tours drops the saved tours.** With bfb1019 open
   beside this build, tour 1 was gone from the list, and this build gave no warning.
4. **One move in a 101st troupe drops the oldest evening,** even a finished one, and nothing on the
   page tells of the limit.
5. **Troupe N's results give tour N's talents away,** in the same browser, and the tour is scored
   like any other. The buttons never pick such a number, but a friend's link can.
6. **Two tabs that save at once lose a move.** That happened in 8 tries of 10 at the same
   millisecond, and in none at 5 ms apart or more. One player could hardly do it.

### What was tried

All of it was on the built page, in Chromium.

- 150 random evenings and 150 random tours, against a separate model written from README.md. They
  had worn-out dancers, refused moves, heights of 72 and 120, and troupes 1 and 99,999. The scores,
  losses, odds, best heights and coach's heights all agreed, as did three summaries of 700 kicks.
- The coach's suggestions for 200 dancers in the middle of a tour, and 40 line-ups. All agreed.
- Leaving in the middle of a show, Back, two tabs on one tour, odd addresses, and sorting the
  results' table before opening other results. With storage full, the page says that it can't save.
- A double click or tap on "Skip to the true odds" in 19 windows, a held Enter, keys behind a
  dialog, and a drag that's let go off the stage.
- A move made in the 50 ms before a crashed evening came back, which lost none of the earlier moves.

The sound, a real phone, a screen reader and other browsers weren't tried.
