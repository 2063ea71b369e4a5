# How High the Hat

In the Norwegian halling, a dancer leaps to kick a hat from a raised stick. In this game you hold
the stick for five invented dancers, and have to learn how high each can kick before practice tires
them out. It's about judging odds from a few hits and misses, and at the end you see the true ones.
A game is either an *evening*, which has one show and takes a few minutes, or a *tour* of three
nights, where what you've learned is used again.

## Run it and play an evening

The game is a web page written in Stet. In this folder, run this, which needs Node 22.15 or later:

    stet run --watch

1. Open <http://127.0.0.1:8080/?troupe=1>. Troupe 1 is Eivind, Tuva, Torleiv, Ola and Ragna.
2. Click Tuva's card. Move the hat to 96 inches, by dragging it or with the slider or the arrow
   keys, and press "Practice kick". She hits it.
3. Try 104, 112 and 108. She hits the first and misses the other two, and is now ¾ inch tired.
   Whenever you're stuck, you can turn on "Ask the coach".
4. Click Eivind's card, move the hat to 90 and press "Use 90 in for the show". That calls up the
   next dancer. Give Tuva 110, Torleiv 100, Ola 82 and Ragna 100 in the same way.
5. Press "Start the show", and then "Yes, start". Only Tuva misses, and the show wins 84 points.
6. Your score is **73%**, since your heights are worth 69.76 points on average and the best are
   worth 95.53. Tuva's curve shows where most of the rest went: her best height was 103.

The evening is now saved, so use a private window to play troupe 1 again.

## The rules

### An evening

- **Heights** are whole inches, from 72 to 120.
- **Talent** is hidden, and a kick shows you only a hit or a miss. A dancer's *reach*, from 80 to
  112 inches, is the height that they hit half the time when fresh. At `d` inches above their
  present reach, the chance of a hit is `1 / (1 + e^(s·d/4))`, where `s` is 5 if they're steady, 2
  if uneven and 1 if erratic. It's rounded to a whole percent, and is at most 99%.
- **Tiring** is stated. Each dancer has 2 to 5 free kicks. The next costs ¼ inch of reach, the one
  after that ½, and so on. The loss lasts into the show, and the sixth such kick is their last.
- **The coach** starts by thinking every talent equally likely, and weighs each by the kicks seen
  and the tiring rule. The coach suggests the most telling height while kicks are free, and after
  that another kick only if, looking one kick ahead, it's worth its cost.
- **The show** gives each dancer one kick, at the height that you chose, and a hit wins a point for
  each inch above 72. It's settled as it starts, so a reload or another tab goes straight to its
  end. It can't be undone, so "Start the show" asks first. The yes is never where that button was,
  and a tap outside the question does nothing.
- **The score** is what your heights win on average, by their true odds, as a share of what the best
  heights would win for fresh dancers, rounded down. So tiring a dancer costs you, and the show's
  luck doesn't.
- **The results** have each dancer's true curve, with your height, the coach's and the best on it.
  You can point at a curve, tap it or use the arrow keys to read off any height.

### A tour

A tour is three nights with one troupe, in which you choose who practices, dances and rests. "New
tour" is beside "New troupe", and after any results. An evening's rules hold, with these changes.

- **Practice** is shared. The troupe has 8 kicks a night, and unused ones are lost. The night and
  the kicks left are on a sign on the stage, and each dancer's lost reach is under their name.
- **The line-up** is exactly three dancers, and each night starts with nobody in. Setting a show
  height puts a dancer in, and they can be taken out again. A fourth is refused, with the reason.
  After the first two shows you see the hits and misses, and go on when you're ready.
- **A show costs** each of its dancers 3 inches of reach, after their kick, and isn't a practice
  kick. They start the next night with all that they've lost, and their count of practice kicks runs
  on. A worn-out dancer may still dance. Whoever sits a show out starts the next night fresh, with
  all their free kicks.
- **The slate** keeps every kick of the tour, with its night and the reach lost at the time. Show
  kicks are marked.
- **The coach** weighs all those kicks, each as tired as the dancer was then, and advises for
  tonight alone. With no kicks left, the coach suggests no practice. The coach's line-up is the
  three who are expected to win most tonight at the coach's heights, and the earlier in the troupe
  wins a tie. The results compare you with the coach's heights for your own line-ups.
- **The score** comes after the third show, and until then only hits and misses tell you or the
  coach anything about a talent. Your nine heights are set against the *perfect tour*, which has the
  best three line-ups and the best heights, with no practice, and pays for its shows as you do. So
  no tour beats it.
  - *Lost to heights* is what the best heights would have won back, with the dancers as tired as
    they were.
  - *Lost to practice* is what your line-ups would have won beyond that with no practice.
  - *Lost to line-ups* is the remainder.
- **The results** have a perfect tour's line-ups beside yours, and the luck of all nine kicks. If
  your own line-ups are as good as any, they're the ones shown. Each dancer has a curve for each
  night that they danced, with the coach's height as it stood before that show. One who never danced
  has their fresh curve.

### Numbers and links

- **A game's number** is in the address, as `?troupe=N` or `?tour=N`, and fixes its dancers and its
  luck. So a link gives a friend the same game. An address that names both opens the troupe.
- **Tour N** has troupe N's people and talents. Each of its kicks has its own throw of the dice, and
  none is a throw of troupe N's evening.
- **An address with no number** resumes the game that you played last, if it's unfinished, and
  otherwise opens a new troupe.
- **A new troupe or tour** never takes a number that's saved as either.

### Saving

- **The last 100 games** are saved in your browser, move by move. Tour N and troupe N are saved
  apart. "Your evenings" lists each with its score, or until then with "In practice" or the tour's
  night. A night lasts until you go on from its show.
- **After a crash,** the last moves come back a moment after the page opens. Until storage has
  answered, on any visit, a move is ignored, and the page says so if that takes over a second. An
  address with no number gets one only then, so it ends up where it would after a clean close.
- **Unsaved play** is announced at the top of every screen, on the stage and in "Your evenings",
  from a save that fails until one works. Each move tries to save it all again.
- **A damaged game** never costs you one that can be read, even if the saved text is cut off or
  isn't JSON. It's left out whole, so it starts afresh, and the others keep their order. "Your
  evenings" says that some saved play couldn't be read, until the next move is saved. The damaged
  text is then set aside, under the key `how-high-the-hat.unread`. If no game in it can be read, a
  tab that's already open keeps those that it had, and in a new one any that an earlier build saved
  stand in.
- **A saved move that isn't allowed,** such as a kick by a worn-out dancer, isn't damage, and is
  passed over.
- **A game that's saved twice** is listed once, by its first readable copy, in that copy's place.

### The summary

"Your evenings" begins with a summary of how you set the hat, if it has any kicks to count.

> Of 14 show kicks, you set 7 too high, 4 too low and 3 just right. On average, you set the hat 1.1
> inches too high.

- **It counts** the show kicks of every saved game, hit or miss. It doesn't count practice kicks, a
  height that's only set, or a game that's dropped by the limit or by damage. An evening's five
  count from the start of its show, when its score is listed too.
- **A tour's nine kicks** wait for the end of its third show, as its score does, since counting them
  sooner would tell you of the talents. So a tour that's never finished never counts.
- **Each kick is measured** from the best height on its card in the results, which is for the dancer
  as tired as they were, and is the lowest if several tie. A height that's worth as much as the best
  is just right, and 0 inches off. All three counts are given, even a 0.
- **The average** is over all the counted kicks, with too low cancelling too high. It has one
  decimal, and a half rounds away from zero. At 0.0 it reads "On average, you're right on the mark."

### Phones and themes

- **On a phone,** held either way, the whole stage fits in the window with the height control and
  both buttons, and the show opens with it in sight. Held sideways, they're side by side. Held
  upright, the coach's suggestions are just under the kick button.
- **With a high-contrast theme,** the slate takes the theme's colors. On a dancer's card, a free
  kick's pip is then solid, a tiring one's is hollow, and a used one's is a dash.

## Limits

- Stet's pages are experimental, and this one has been tried only in Chromium.
- A score can be cheated by playing the troupe somewhere else first, such as in a private window.
  The talents follow from the troupe's number, since a link has to bring the same dancers. For
  the same reason, troupe N's results give tour N's talents away, and the other way round.
- A build from before tours, in a tab that was left open, takes a saved tour for damage. Its next
  move drops the tours, and sets the text aside as it would any damaged one.
- Moves wait up to 20 seconds for the browser's IndexedDB, which has what a crash took. If it fails,
  or hasn't answered by then, you can play all the same. But if the browser had just crashed, you
  may then lose either the last minute before the crash or what you play on that visit.
- If another tab saves while this one has unsaved play, this one can't save again until it's
  reloaded, which loses that play. It goes on saying that its play is unsaved.
- Two tabs that save within a few milliseconds of each other may lose a move.
- A damaged number can displace another game, since the two then read as one that's saved twice.
- Only the last damaged text is set aside, and only if there's room.
- The stage is tiny in a window that's both narrow and short, as on a phone's split screen.

## What's proved and what's only tested

A proof holds for every input to the rules. Three things that the proofs rest on are only tested:

- What the page draws and says, which move a button sends, and what the page hands to the rules.
- That the odds follow the formula above. In a proof, "true odds" are the ones that the game uses.
- That the dice are fair, and that no practice throw foretells the show's.

These are the rules of the brief, SPEC.md. The files are in site/src/rules.

| The brief's rule | How we know | Where |
|-|-|-|
| Heights are whole inches. | The type `Height` allows only 72 to 120. | odds.stet |
| Raising the hat never improves a dancer's chance in the same condition. | It's proved. | odds.stet |
| Some dancers are steady, some are erratic, and all tire. | It's proved. | dice.stet, practice.stet |
| You see only a hit or a miss. | It's proved of the game's answers, and only tested of the screen. | secrecy_proofs.stet |
| The coach uses only the kicks seen and the tiring rule. | It's proved of the height in the results, and only tested of the advice during practice. | report.stet |
| Heights are scored by their true odds, apart from the show's luck. | It's proved. | score.stet, luck_proofs.stet |

### Proved

**The odds**

- Neither raising the hat nor tiring improves a dancer's chance, and no hit is certain. A kick at a
  dancer's present reach is an even chance, any lower one is better, and any higher one is worse.
- Every troupe has a steady, an uneven and an erratic dancer. Of two fresh dancers with the same
  reach, the steadier is surer two inches under it, and less likely to hit two inches over it.
- Dancers tire just as the rule says, and never recover within a night.
- Each kick, in practice or a show, gets a throw of the dice from 0 to 99. It hits if and only if
  that's under the dancer's chance at that height, as tired as they are then.
- Practice can't change the throw for the show, so tiring a dancer never turns a miss there into a
  hit. That's proved for an evening, and not for a tour.

**The moves**

- Before an evening's show, you can always set a height, and can call for a kick unless the dancer
  is worn out. You can start the show if and only if everyone has a height.
- Before a tour's show, you can call for a kick unless the dancer is worn out or the 8 are gone. You
  can set a height for anyone but a fourth dancer, and take out anyone who's in. A move is refused
  for a full line-up if and only if it would put a fourth in.
- No night of a tour has more than 8 practice kicks, and exactly three dance in each show.
- Once a game's last show starts nothing can change, and after an earlier one you can only go on.
- A kick changes only that dancer's record, and setting a height changes only that height. Starting
  the show changes no dancer, and no move changes a talent or the luck.
- Each night starts with nobody in and no kicks taken. Those who danced have lost 3 inches more and
  keep their count of kicks, and the others are fresh.
- A dancer's record gains each kick with the reach lost at the time, and loses none overnight.
- Nothing on the page calls `put_on_show` unless the player has answered yes to a question. This
  claim is in app.stet, and assumes Stet's model of a page. That's the only code that starts a show,
  but it isn't proved to be. What the question says and where its yes is drawn are only tested.

**The score and the results**

- The kicks that are scored are the ones that were danced, and each height earns exactly its true
  odds times its points.
- Two games that differ only in luck allow the same moves, and the same moves get the same score.
- No height is worth more than the one called best. An evening's perfect score is the best for fresh
  dancers. The perfect tour is three line-ups that could be danced, and no others are worth more at
  the best heights.
- What's earned and each loss are as the rules say, and add up to the perfect score. None is
  negative, so no game beats it.
- Tiring a dancer in practice never raises what a height earns, or lowers the perfect score.
- The chance and the worth given for your height, the coach's and the best are the true ones. What's
  earned, the coach's total and the points won are the sums of the show kicks' figures.

**The coach and the hidden talents**

- The coach's height in the results depends only on what you could see before that show: the free
  kicks, the hits and misses, and the tiring.
- The coach suggests no practice when told that no kicks are left.
- Given what each dancer is expected to win, the coach picks the top three, and the earlier in the
  troupe wins a tie. Working out what they're expected to win is only tested.
- There are no results until the last show starts. Before then, two games that differ only in talent
  and luck allow the same moves, call up the same dancers and keep the same records, until a kick
  hits in one and misses in the other. Holding back a tour's score and summary while its last show
  plays is only tested, and another game with the same number gives the talents away.

**The saved games**

These are about the list of moves that the page keeps. It isn't proved that the list reaches the
browser's storage or comes back whole, and the [limits](#limits) give the ways to lose play.
Finding the games in a saved text, damaged or not, and choosing one to resume are only tested.

- A move is added to the list if and only if it's allowed, and replaying the list brings back the
  game as it was played.
- Adding a move leaves every other game as it was, except that a 101st drops the one that was played
  longest ago.
- No saved text makes the reading crash, or gives a troupe or a tour twice. Of the copies that are
  found, the first is kept, in its place.
- A new troupe or tour never gets a number that's in the list as either, unless it has 99,999
  entries. This claim is in address.stet, and assumes Stet's model of a page.
- No list of moves can crash the replay, the adding of another move, the coach, the score or the
  sums behind the luck chart.

**The summary**

- For each game that it's given, it counts just the show kicks that are in the results. It counts
  none of a tour's before the third show starts.
- A kick is just right if and only if it's worth as much as the best. Any other is off by its height
  less the one that the results call best.
- The three counts are right, and add up to the number of kicks. The average is right to the nearest
  tenth, with a half rounded away from zero. It leans high only if some kick was too high, and low
  only if some kick was too low.
- Games that differ only in luck get the same summary.

### Checked by the compiler

A dancer's talent and luck are private to rules/game.stet. By package.stet, only rules/dice.stet may
use the seeded dice, and only rules/game.stet may use that file. Only rules/diary.stet, current.stet
and history.stet may build a game or play moves on one, so neither the coach nor a screen can peek
by trying moves on a copy. Those five files are trusted not to pass on what they could learn.

No rule of the game is left to a check at run time, except that saved moves are checked as they're
read and replayed.

### Only tested

- **The odds.** The curve has the shape above at every reach, height and fatigue that can occur, and
  kicks land as often as their odds say. Each kick of a tour has its own throw. The dancers and
  throws of troupe 1 and tour 1 never change. Every troupe has five different people, whose names
  and places say nothing about talent.
- **The coach.** Its arithmetic, on any night, agrees with a plain version and with answers from a
  separate program. Over evenings with troupes 1 to 1,000, following the coach earns 93.2% of the
  perfect score. The page rounds down, and shows 88% to 96% on four evenings in five.
- **Secrecy on the screen.** Two troupes with the same people and other talents take the same kicks,
  and every word and every shape's place and size is compared, in the air and at rest. Classes and
  colors are compared once. A miss is always drawn six inches short. On tour, words and shapes are
  compared after every move, and through the third show.
- **Saving.** Games are saved and restored, from two tabs at once and with storage full or damaged.
  The tests cut a saved text off at every byte, or put a wrong byte there, and expect just the games
  that were untouched. If it's erased during the show, the show ends and practice starts over. Games
  that an earlier build saved are carried over. The page says that play is unsaved just when storage
  lacks a move, and that covers no control.
- **Crashes.** A game outlasts a killed browser, whatever is pressed as the page opens, and an
  address with no number ends up where it should. The page relies on Stet to put lost play back
  before it answers the page's first call for a file, and only the scripts in test/ would notice if
  that changed.
- **Phones.** The stage fits with its controls, in an evening and on tour, in 40 windows from 320 by
  448 and 568 by 270 up to a small tablet's, and so does the summary. That's in Chromium with a
  touch screen, and not on a real phone.
- **Stray taps.** A triple click sets one height, and a run's second click takes no practice kick.
  Taps on one spot never start the show. With the stage's buttons at the foot of those 40 windows,
  where a stray tap can ask the question, its yes is clear of every control and of the refusal of a
  fourth dancer. Scrolled elsewhere, it may come up over a control.
- **High contrast.** With Chromium's light and dark themes, the slate's words have a contrast of 4.5
  to 1, and its marks and the pips 3 to 1.
- **The rest of the page.** Page tests read back its figures, its curves and the chart of the show's
  luck, and interrupt its kicks and its show. Each screen opens at the top of the page.

The sound is tested only for turning on and off, and for each turn of the show lasting as long as
the fiddle's phrase. Nobody has listened to it. The ordinary look's colors are checked only by eye,
and a real double tap on "Go on" only by hand.

## The code

These commands check the page and build it:

    stet prove          # proves the claims
    stet test --scripts # runs the tests, some of them in Chromium
    stet release        # writes the site to site/dist

The rules are in site/src/rules, which has no vars or views. Begin with game.stet.

| In site/src/rules | What it has |
|-|-|
| game.stet | A game, its moves, why one is refused, and what it gives out |
| troupe.stet, odds.stet, practice.stet | The people, the chance of a hit, and tiring |
| dice.stet | The talents and the throws that a number brings |
| truth.stet | What a finished game tells of each dancer |
| score.stet, game_score.stet | The score of one kick, and of a whole game |
| perfect_tour.stet, lineup_score.stet | The best line-ups, and what yours lost |
| coach.stet, report.stet, habit.stet | The coach, the results and the summary |
| diary.stet, saved_text.stet | The list of saved moves, and reading it from a text |
| secrecy_proofs.stet, luck_proofs.stet | The proofs that compare two games. Other claims are beside their code |

| In site/src | What it has |
|-|-|
| app.stet, masthead.stet, history.stet, help.stet | The page, its top row, "Your evenings" and "How to play" |
| saving.stet, storage_notice.stet | The browser's storage, and what the page says when it's slow or full |
| address.stet | Which game the address names, and the pick of a new one |
| current.stet | That game, and the checks that every move passes |
| session.stet, keys.stet, taps.stet | The player's place in it, the shortcuts, and the guards against a double tap |
| practice/, show/, results/ | The three screens |
| stage/, scene.stet, leaping.stet, sound.stet | The barn and its figures, the leap that's in the air, and the fiddle |
| words.stet | How numbers are put into words |

A file's tests are beside it, in a .tests file of the same name. damage.tests, phone.tests,
practice/secrecy.tests, results/tour_results.tests and rules/plain_coach.tests each have a subject
of their own. What the tests share is in helpers.tests, phone_helpers.tests and
rules/game_helpers.tests. The scripts in test/ drive a Chromium, to do what a page test can't.

| In test/ | What it has |
|-|-|
| crash.py, quick_move.py, early_moves.py, bookmark.py | A killed browser, and what's pressed or opened afterwards |
| silent_storage.py | Storage that's refused, or never answers |
| quick_clicks.py, refused_clipboard.py, contrast.py | A run of clicks, a link that can't be copied, and high contrast |
| chromium.py, games.py | The browser and the play that the scripts share |

`stet accept` keeps the saved format in saved/, and `stet prove` keeps slow proofs in proofs/.

The smoke test of `stet test --browser` lists a few controls as "covered or missing". They aren't
covered. Their names depend on the troupe, and a visit with nothing saved meets a random one. With
that number pinned it skips nothing, and a page test presses all five dancers' tabs in Chromium.

The page uses Stet's look, icons, tabs, dialog, toasts, shortcuts and data_table. It leaves out
tooltips, since a finger can't hover and the one readout that follows the pointer is part of a
chart. Stet has no part for charts, so those are SVG. A tour's kicks on the slate are a plain list
and not a data_table, since they're a few words of chalk that wrap, with no columns to sort. The
warning of unsaved play isn't a toast, since a toast can be dismissed and covers controls.
