# Reviews

Both bugs below have since been fixed, as have points 7, 8 and 11. The owner accepts the others.

## 2027-01-09, at 60e7258

One small bug, which loses no play. No score, count or suggestion was wrong.

### Bug: after a crash, an address with no number doesn't resume what was played last

- **Input.** Open `?troupe=2`, set one show height, and close and reopen the browser. Open
  `?tour=1`, take one practice kick and set two show heights. Wait 2 seconds, and kill the browser
  with SIGKILL, as test/crash.py does. Start it with the same profile, and open the page with no
  number in its address, as a bookmark would.
- **The right answer** is tour 1, with its kick and its two heights. README.md says that "an address
  with no number resumes whichever you played last, if it's unfinished", and that the last moves
  come back a moment after the page opens.
- **What it did.** It opened troupe 2, put `?troupe=2` in the address, and was still there 5 seconds
  later, in 3 runs of 3. By then "Your evenings" listed "Tour 1, Night 1" first.
- **Also seen.** With nothing saved before the tour, it opened a random new troupe, so the tour
  looked lost. In one longer sitting it went wrong with a kill 30 seconds after the last move, and
  in a short one it was right after 10. It's right after a clean close, with `?tour=1` in the
  address, and on a second visit with no number.

### For the owner to decide

README.md gives each of these as a rule or a limit. Each was tried, and could hurt a player.

1. **An unfinished tour never counts in the summary.** With two shows danced and nothing else saved,
   there's no summary. The ticket asks for the kicks of "every saved evening and tour", keeping up
   "as I play". Counting them sooner would give the talents away. The help says so, but "Your
   evenings" doesn't.
2. **One wrong digit can cost an undamaged evening, with no warning.** Begin troupe 12, finish
   troupe 13, and change the saved 12 to 13. Troupe 13's 81% becomes "In practice", and its kicks
   leave the summary. That follows the rule for a troupe that's saved twice, though "a damaged
   evening never costs you one that can be read".
3. **One move in a tab with a build from before tours drops the saved tours.** With bfb1019 open
   beside this build, tour 1 was gone from the list, and this build gave no warning.
4. **One move in a 101st troupe drops the oldest evening,** even a finished one, and nothing on the
   page tells of the limit.
5. **Troupe N's results give tour N's talents away,** in the same browser, and the tour is scored
   like any other. The buttons never pick such a number, but a friend's link can.
6. **Two tabs that save at once lose a move.** That happened in 8 tries of 10 at the same
   millisecond, and in none at 5 ms apart or more. One player could hardly do it.

### What was tried

All of it was on the built page, in Chromium.

- 150 random evenings and 150 random tours, against a separate model written from README.md. They
  had worn-out dancers, refused moves, heights of 72 and 120, and troupes 1 and 99,999. The scores,
  losses, odds, best heights and coach's heights all agreed, as did three summaries of 700 kicks.
- The coach's suggestions for 200 dancers in the middle of a tour, and 40 line-ups. All agreed.
- Leaving in the middle of a show, Back, two tabs on one tour, odd addresses, and sorting the
  results' table before opening other results. With storage full, the page says that it can't save.
- A double click or tap on "Skip to the true odds" in 19 windows, a held Enter, keys behind a
  dialog, and a drag that's let go off the stage.
- A move made in the 50 ms before a crashed evening came back, which lost none of the earlier moves.

The sound, a real phone, a screen reader and other browsers weren't tried.

## 2027-01-09, at 0d97af6

A second review of the same code, which looked where the first didn't. One bug, which loses play but
takes unlucky timing. No figure in the results was wrong.

### Bug: after a crash, a move made as the page opens erases the play that was about to come back

- **Input.** Open `?troupe=3`, set one show height, and close and reopen the browser. Play
  `?troupe=1` to its results. Wait 2 seconds, and kill the browser with SIGKILL, as test/crash.py
  does. Start it with the same profile, open `?troupe=2`, and press S just as the page is first
  drawn. A script can do that by polling for `#choose` with no pause.
- **The right answer** is that "Your evenings" has troupes 3, 1 and 2, with troupe 1's score and its
  five kicks in the summary. README.md says that an evening outlasts a killed browser, and that a
  move leaves every other evening as it was. Its limits don't have this way of losing play.
- **What it did.** It listed troupes 2 and 3, with no summary and no warning. Troupe 1 was still
  gone after another restart, and nothing was set aside. With `?troupe=1` in the address, the
  finished evening was replaced by the one new move. It was lost in 7 runs of 7. With no key
  pressed, it came back.
- **How likely it is.** The key has to come while the page is starting, and one that's pressed
  before anything is drawn counts. It was lost with a key 60 to 140 ms after opening the address,
  and kept from 180 ms on. With the processor slowed six times, it was lost from 300 to 700 ms, and
  kept from 900. A click on "Use 90 in for the show" lost it in 1 try of 3. The first review's move
  in that moment lost nothing, so it depends on the timing.
- **Also seen,** with the browser's IndexedDB made to misbehave on the first visit after the crash.
  When it took 3 seconds to open, a move after 2 seconds lost the evening in the same way. So did a
  move when it wouldn't open at all.

### For the owner to decide

The first review's six still stand. Each of these was tried too, and could hurt a player.

7. **On a phone, one stray tap starts the show, which can't be undone.** "Start the show" floats
   over "Practice kick" and "Use … for the show" when they're at the foot of the window. The message
   that refuses a fourth dancer then covers it, with its × on top. A double tap on the × is safe,
   but another tap half a second later started the show, with all 8 practice kicks unused.
8. **"Your changes couldn't be saved" isn't shown again once it's dismissed,** though later moves
   fail too. On a phone it covers "Start the show", so it has to be dismissed.
9. **A second damage replaces the text that the first set aside.** The first damaged evening is then
   gone for good, though one mended letter would have brought it back.
10. **In a window that's both narrow and short, the stage is too small to watch.** It's 100 pixels
    wide at 360 by 300, as on a phone's split screen, and 60 at 320 by 256, as on a desktop at 400%
    zoom. A tour's sign covers much of it, and at 60 pixels the kicks left are cut off. Those
    windows are outside the forty that README.md lists as tested.
11. **With a light high-contrast theme, the slate's chart is pale chalk on white.** Its marks and
    numbers can hardly be read, and the dancers' cards lose their pips, apart from the one who's up.

### What was tried

All of it was on the built page, in Chromium.

- 240 random evenings and tours, with heights at both ends of the range, against a separate model.
  Every point of each chance curve, the tables' odds, earnings and losses to height, the luck
  chart's totals and words, and the perfect line-ups agreed.
- About 9,400 random keys, clicks, reloads and steps back and forward, in two tabs. Nothing
  panicked, and at 280 stops the screen was the same as a fresh load's.
- Three crashes in a row, two tabs opened after one, a clock set back a day, a tab that was frozen
  or came back from the Back cache, and storage that filled and was freed. None lost a move.
- Storage blocked, a site in a subfolder, plain HTTP, and Arabic, German and Turkish browsers.
- The keys with the focus on the slider, the switch and the tabs, and with Ctrl, Shift and capitals.
- Each screen in 19 windows, where no words were cut off at the sides. With the browser's font at
  24 pixels, the words on a phone's cards run a little over their edges.
- 100 finished tours: "Your evenings" opens in 0.1 seconds, or 0.4 with the processor slowed six
  times.
- The sound's level, which peaks at 0.4 and so doesn't clip. The fiddle finishes its phrase after a
  skip.
- The controls' names in the accessibility tree, on a tour's three screens. None was missing.

Nobody listened to the sound, and a real phone, a screen reader and other browsers weren't tried.
