# How High the Hat

In the Norwegian halling, a dancer leaps to kick a hat from a raised stick. In this game you hold
the stick for five invented dancers, and have to learn how high each can kick before practice tires
them out.

1. **Practice.** Drag the hat to a height and call for a kick. You see only a hit or a miss. If
   you're stuck, ask the coach.
2. **Choose** a show height for each dancer, and start the show.
3. **See the truth:** each dancer's real curve, with your height, the coach's and the best on it.
   Point at a curve, tap it or use the arrow keys to read off any height.

Or take the troupe on [a tour](#a-tour) of three nights, where what you've learned is used again.

On a phone, held either way, the whole stage fits in the window with the height control and both
buttons, and the show opens with it in sight. Held sideways, they're side by side. Held upright, the
coach's suggestions are just under the kick button.

With a high-contrast theme, the slate takes the theme's colors. On a dancer's card, a free kick's
pip is then solid, a tiring one's is hollow, and a used one's is a dash.

An evening takes a few minutes. The last 100 evenings and tours are saved in your browser, and
"Your evenings" lists them under [a summary](#the-summary) of whether you set the hat too high. The
troupe's number is in the address, so a link gives a friend the same dancers and the same luck.

The page is written in Stet, whose pages are experimental. It has been tried only in Chromium.

    stet run --watch    # serves it at http://127.0.0.1:8080, and needs Node 22.15 or later
    stet prove          # proves the claims
    stet test --scripts # runs the tests, some of them in Chromium
    stet release        # writes the site to site/dist

## Limits

- A score can be cheated by playing the troupe somewhere else first, such as in a private window.
  The talents follow from the troupe's number, since a link has to bring the same dancers. For
  the same reason, troupe N's results give tour N's talents away, and the other way round.
- A build from before tours, in a tab that was left open, takes a saved tour for damage. Its next
  move drops the tours, and sets the text aside as it would any damaged one.
- Moves wait up to 20 seconds for the browser's IndexedDB, which has what a crash took. If it fails,
  or hasn't answered by then, you can play all the same. But if the browser had just crashed, you
  may then lose either the last minute before the crash or what you play on that visit.
- If another tab saves while this one has unsaved play, this one can't save again until it's
  reloaded, which loses that play. It goes on saying that its play is unsaved.
- Two tabs that save within a few milliseconds of each other may lose a move.
- A damaged number can displace another evening, since the two then read as one that's saved twice.
- Only the last damaged text is set aside, and only if there's room.
- The stage is tiny in a window that's both narrow and short, as on a phone's split screen.

## The rules

- **Heights** are whole inches, from 72 to 120.
- **Talent** is hidden. A dancer's *reach*, from 80 to 112 inches, is the height that they hit half
  the time when fresh. At `d` inches above their present reach, the chance of a hit is
  `1 / (1 + e^(s·d/4))`, where `s` is 5 if they're steady, 2 if uneven and 1 if erratic. It's
  rounded to a whole percent, and is at most 99%.
- **Tiring** is stated. Each dancer has 2 to 5 free kicks. The next costs ¼ inch of reach, the one
  after that ½, and so on. The loss lasts into the show, and the sixth such kick is their last.
- **The coach** starts by thinking every talent equally likely, and weighs each by the kicks seen
  and the tiring rule. The coach suggests the most telling height while kicks are free, and after
  that another kick only if, looking one kick ahead, it's worth its cost.
- **The show** gives each dancer one kick, and a hit wins a point for each inch above 72. It
  can't be undone, so "Start the show" asks first. The yes is never where that button was, and a tap
  outside the question does nothing.
- **The score** is what your heights win on average, by their true odds, as a share of what the best
  heights would win for fresh dancers. So tiring a dancer costs you, and the show's luck doesn't.
- **After a crash,** the last moves come back a moment after the page opens. Until storage has
  answered, on any visit, a move is ignored, and the page says so if that takes over a second. An
  address with no number gets one only then, so it ends up where it would after a clean close.
- **Unsaved play** is announced at the top of every screen, on the stage and in "Your evenings",
  from a save that fails until one works. Each move tries to save it all again.
- **A damaged evening** never costs you one that can be read, even if the saved text is cut off or
  isn't JSON. It's left out whole, so its troupe starts afresh, and the others keep their order.
  "Your evenings" says that some saved play couldn't be read, until the next move is saved. The
  damaged text is then set aside, under the key `how-high-the-hat.unread`. If no evening in it can
  be read, a tab that's already open keeps those that it had, and in a new one any that an earlier
  build saved stand in. A saved move that can be read but isn't allowed, such as a kick by a
  worn-out dancer, isn't damage, and is passed over.
- **A troupe that's saved twice** is listed once, by its first readable copy, in that copy's place.

## A tour

A tour is three nights with one troupe, in which you choose who practices, dances and rests. The
rules above hold, with these changes. The night and the kicks left are on a sign on the stage, and
each dancer's lost reach is under their name.

- **Starting.** "New tour" is beside "New troupe", and after any results. Tour N is at `?tour=N`,
  with troupe N's people and talents. Its number fixes its luck. Each kick has its own throw, and
  none is a throw of troupe N's single evening. An address that names both opens the troupe.
- **Practice.** The troupe shares 8 kicks a night, and unused ones are lost.
- **The line-up** is exactly three dancers, and each night starts with nobody in. Setting a show
  height puts a dancer in, and they can be taken out again. A fourth is refused, with the reason.
  After the first two shows you see the hits and misses, and go on when you're ready.
- **Overnight.** A show costs each of its dancers 3 inches of reach, after their kick, and isn't a
  practice kick. They start the next night with all that they've lost, and their count of practice
  kicks runs on. A worn-out dancer may still dance. Whoever sits a show out starts the next night
  fresh, with all their free kicks.
- **The slate** keeps every kick of the tour, with its night and the reach lost at the time. Show
  kicks are marked.
- **The coach** weighs all those kicks, each as tired as the dancer was then, and advises for
  tonight alone. With no kicks left, the coach suggests no practice. The coach's line-up is the
  three who are expected to win most tonight at the coach's heights, and the earlier in the troupe
  wins a tie. The results compare you with the coach's heights for your own line-ups.
- **The score** comes after the third show, and until then only hits and misses tell you or the
  coach anything about a talent. It's what your nine heights win by their true odds, as a share of
  the perfect tour, rounded down. That has the best three line-ups and the best heights, with no
  practice, and pays for its shows as you do. So no tour beats it, and luck changes nothing.
  - *Lost to heights* is what the best heights would have won back, with the dancers as tired as
    they were.
  - *Lost to practice* is what your line-ups would have won beyond that with no practice.
  - *Lost to line-ups* is the remainder.
- **The results** have a perfect tour's line-ups beside yours, and the luck of all nine kicks. If
  your own line-ups are as good as any, they're the ones shown. Each dancer has a true curve for
  each night that they danced, with your height, the best, and the coach's as it stood before that
  show. One who never danced has their fresh curve. As in an evening, a show is settled as it
  starts, so a reload or another tab goes straight to its end.
- **Saving.** Tours are saved move by move, and share the evenings' limit of 100 and their rules for
  damage. Tour N and troupe N are saved apart, and a new tour or troupe never takes a number that's
  saved as either. "Your evenings" lists a tour with its night, or its score once it's over. A night
  lasts until you go on from its show. An address with no number resumes whichever you played last,
  if it's unfinished.

## The summary

> Of 14 show kicks, you set 7 too high, 4 too low and 3 just right. On average, you set the hat 1.1
> inches too high.

- **What counts** is the show kicks of every saved evening and tour, hit or miss. Practice kicks
  don't, nor a height that's only set, nor an evening that's dropped by the limit or by damage. A
  single evening's five count from the start of its show, when it's settled and its score is listed.
  With no kicks to count, there's no summary.
- **A tour's nine kicks wait for the end of its third show,** as its score does. Counting night 1 or
  2 sooner would tell you how far you were from the best heights while you could still use that, and
  until then only hits and misses may tell you about a talent. So a tour that's never finished never
  counts.
- **Each kick is measured** from the best height on its card in the results, which is for the dancer
  as tired as they were, and is the lowest if several tie. A height that's worth as much as the best
  is just right, and 0 inches off. All three counts are given, even a 0.
- **The average** is over all the counted kicks, with too low cancelling too high. It has one
  decimal, and a half rounds away from zero. At 0.0 it reads "On average, you're right on the mark."

## What's proved

These hold for every input to the game's rules, which are in site/src/rules unless another file is
named. Three things that they rest on are only tested:

- What the page draws and says, which move a button sends, and what the page hands to the rules.
- That the odds follow the formula above. In a proof, "true odds" are the ones that the game uses.
- That the dice are fair, and that no practice throw foretells the show's.

**The odds**

- Raising the hat never improves a dancer's chance in the same condition, and nor does tiring. No
  hit is certain. A kick at a dancer's present reach is an even chance, any lower one is better, and
  any higher one is worse.
- Of two fresh dancers with the same reach, the steadier is surer two inches under it, and less
  likely to hit two inches over it.
- Every troupe has a steady, an uneven and an erratic dancer.
- Dancers tire just as the rule says, and never recover within a night.
- Each kick, in practice or a show, gets a throw of the dice from 0 to 99. It hits if and only if
  that's under the dancer's chance at that height, as tired as they are then.
- Practice can't change the throw for the show, so tiring a dancer never turns a miss there into a
  hit. That's proved for a single evening, and not for a tour.

**The moves of a single evening**

- Before the show, you can always set a height, and can call for a kick unless the dancer is worn
  out. You can start the show if and only if everyone has a height. After that, nothing can change.
- A kick changes only that dancer's record, and setting a height changes only that height. Starting
  the show changes no dancer, and no move changes a talent or the luck.

**Starting the show**

- Nothing on the page calls `put_on_show` unless the player has answered yes to a question. This
  claim is in app.stet, and assumes Stet's model of a page. It's the only code that starts a
  show, but that isn't proved. What the question says and where its yes is drawn are only tested.

**The results of a single evening**

- Each height earns exactly its true odds times its points, and whether the show's kick landed makes
  no difference to that.
- No height is worth more than the one called best. The perfect score is the best for fresh dancers.
  What's lost to heights is just what the best heights would have won back that night, and the rest
  is lost to tiring.
- Tiring a dancer never raises what a height earns, or lowers the perfect score.
- The chance and the worth given for your height, the coach's and the best are the true ones. The
  totals, the coach's total and the points won are the sums of the five dancers' figures.

**A tour**

- No night has more than 8 practice kicks, and exactly three dance in each show.
- Before a show, you can call for a kick unless the dancer is worn out or the 8 are gone. You can
  set a height for anyone but a fourth dancer, and take out anyone who's in. After a show you can
  only go on, and after the third there's no move left.
- Each night starts with nobody in and no kicks taken. Those who danced have lost 3 inches more and
  keep their count of kicks, and the others are fresh.
- A dancer's record gains each kick with the reach lost at the time, and loses none overnight.
- The perfect tour is three line-ups that could be danced, and no others are worth more at the best
  heights.
- The nine kicks that are scored are the ones that were danced. What's earned and the three losses
  are as the rules say, and add up to the perfect tour. None is negative, so no tour beats it.
- Two tours that differ only in luck allow the same moves, and the same moves get the same score.
- The coach suggests no practice when told that no kicks are left.
- Given what each dancer is expected to win, the coach picks the top three, and the earlier in the
  troupe wins a tie. Working out what they're expected to win is only tested.

**The saved evenings and tours**

These are about the list of moves that the page keeps. It isn't proved that the list reaches the
browser's storage or comes back whole, and the [limits](#limits) give the ways to lose play.
Finding the evenings in a saved text, damaged or not, and choosing one to resume are only tested.

- A move is added to the list if and only if it's allowed, and replaying the list brings back the
  evening as it was played.
- Adding a move leaves every other evening as it was, except that a 101st drops the one that was
  played longest ago.
- No saved text makes the reading crash, or gives a troupe or a tour twice. Of the copies that are
  found, the first is kept, in its place.
- A new troupe or tour never gets a number that's in the list as either, unless it has 99,999
  entries. This claim is in evenings.stet, and assumes Stet's model of a page.
- No list of moves can crash the replay, the adding of another move, the coach, the score or the
  sums behind the luck chart.

**The summary**

- For each evening or tour that it's given, it counts just the show kicks that are in the results.
  It counts none of a tour's before the third show starts.
- A kick is just right if and only if it's worth as much as the best. Any other is off by its height
  less the one that the results call best.
- The three counts are right, and add up to the number of kicks. The average is right to the nearest
  tenth, with a half rounded away from zero. It leans high only if some kick was too high, and low
  only if some kick was too low.
- Evenings and tours that differ only in luck get the same summary.

**The hidden talents**

- The coach's height in the results depends only on what you could see before that show: the free
  kicks, the hits and misses, and the tiring. For the advice during practice, that's only tested.
- There are no results until the last show starts. Before then, two games that differ only in talent
  and luck allow the same moves, call up the same dancers and keep the same records, until a kick
  hits in one and misses in the other.
- That proof is about one evening or tour, and ends as its last show starts. Holding back a tour's
  score and summary while that show plays is only tested. Another game with the same number still
  gives the talents away, as the [limits](#limits) say.

## What the compiler checks

A dancer's talent and luck are private to rules/evening.stet. By package.stet no other file may draw
a troupe, and only it and rules/troupe.stet may use the seeded dice. Only rules/diary.stet,
evenings.stet and history.stet may build an evening or play moves on one, so neither the coach nor a
screen can peek by trying moves on a copy. Those five files are trusted not to pass on what they
could learn.

## What's only tested

- That the curve has the shape above, at every reach, height and fatigue that can occur.
- That kicks land as often as their odds say, and that troupe 1's dancers and throws never change.
  That each kick of a tour has its own throw, and that tour 1's never change.
- That every troupe has five different people, whose names and places say nothing about talent.
- The coach's arithmetic, on any night, against a plain version and against answers from a separate
  program. Over single evenings with troupes 1 to 1,000, following the coach earns 93.2% of the
  perfect score. The page rounds down, and shows 88% to 96% on four evenings in five.
- That the practice screen gives no talent away. Two troupes with the same people and other talents
  take the same kicks, and every word and every shape's place and size is compared, in the air and
  at rest. Classes and colors are compared once. A miss is always drawn six inches short. On tour,
  words and shapes are compared after every move, and through the third show.
- The chart of the show's luck.
- Saving and restoring an evening, including from two tabs at once and with storage full or damaged.
  The tests cut a saved text off at every byte, or put a wrong byte there, and expect just the
  evenings that were untouched. If it's erased during the show, the show ends and practice starts
  over. Evenings that an earlier build saved are carried over.
- That the page says that play is unsaved just when storage lacks a move, and covers no control.
- That an evening outlasts a killed browser, whatever is pressed as the page opens, and where an
  address with no number then ends up. The scripts in test/ kill a Chromium, and make its storage
  slow, silent or refused. The page relies on Stet to put lost play back before it answers the
  page's first call for a file, and only those scripts would notice if that changed.
- That taps on one spot never start the show. With the stage's buttons at the foot of the window,
  where a stray tap can ask the question, its yes is clear of every control and of the refusal of a
  fourth dancer, in the 40 windows below. Scrolled elsewhere, it may come up over a control.
- That with Chromium's light and dark high-contrast themes, the slate's words have a contrast of 4.5
  to 1, and its marks and the pips 3 to 1.
- All that the page draws and does. Page tests read back its figures and curves, and interrupt its
  kicks and its show. Each screen opens at the top of the page.
- That the stage fits with its controls, in an evening and on tour, in 40 windows from 320 by 448
  and 568 by 270 up to a small tablet's. That's in Chromium with a touch screen, and not on a real
  phone. The summary fits in the same windows.

The sound is tested only for turning on and off, and for each turn of the show lasting as long as
the fiddle's phrase. Nobody has listened to it. The ordinary look's colors are checked only by eye,
and that a double tap on "Go on" spends no practice kick only by hand. No rule of the game is left
to a check at run time, except that saved moves are checked as they're read and replayed.

The smoke test of `stet test --browser` lists a few controls as "covered or missing". They aren't
covered. Their names depend on the troupe, and a visit with nothing saved meets a random one. With
that number pinned it skips nothing, and a page test presses all five dancers' tabs in Chromium.

## The code

| In site/src | What it has |
|-|-|
| rules/ | The game and its claims, with no vars or views |
| evenings.stet, session.stet, leaping.stet | The saved evening or tour, the player's place in it, and the leap that's in the air |
| storage_notice.stet | What the page says while storage is slow, or play is unsaved |
| stage/ | The barn, the figures and the somersault |
| practice/, show/, results/ | The three screens |

The page uses Stet's look, icons, tabs, dialog, toasts, shortcuts and data_table. It leaves out
tooltips, since a finger can't hover and the one readout that follows the pointer is part of a
chart. Stet has no part for charts, so those are SVG. A tour's kicks on the slate are a plain list
and not a data_table, since they're a few words of chalk that wrap, with no columns to sort. The
warning of unsaved play isn't a toast, since a toast can be dismissed and covers controls.
