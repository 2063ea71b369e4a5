# How High the Hat

In the Norwegian halling, a dancer leaps to kick a hat from a raised stick. In this game you hold
the stick for five invented dancers, and have to learn how high each can kick before practice tires
them out.

1. **Practice.** Drag the hat to a height and call for a kick. You see only a hit or a miss. If
   you're stuck, ask the coach.
2. **Choose** a show height for each dancer, and start the show.
3. **See the truth:** each dancer's real curve, with your height, the coach's and the best on it.

An evening takes a few minutes, and the last 100 are saved in your browser. The troupe's number is
in the address, so a link gives a friend the same dancers and the same luck.

The page is written in Stet, whose pages are experimental. It has been tried only in Chromium.

    stet run --watch    # serves it at http://127.0.0.1:8080, and needs Node 22.15 or later
    stet prove          # proves the claims
    stet test           # runs the tests, some of them in Chromium
    stet release        # writes the site to site/dist

## The rules

- **Heights** are whole inches, from 72 to 120.
- **Talent** is hidden. A dancer's *reach*, from 80 to 112 inches, is the height that they hit half
  the time when fresh. At `d` inches above their present reach, the chance of a hit is
  `1 / (1 + e^(s·d/4))`, where `s` is 5 if they're steady, 2 if uneven and 1 if erratic. It's
  rounded to a whole percent, and is at most 99%.
- **Tiring** is stated. Each dancer has 2 to 5 free kicks. The next costs ¼ inch of reach, the one
  after that ½, and so on. The loss lasts into the show, and the sixth such kick is their last.
- **The coach** starts by thinking every talent equally likely, and weighs each by the kicks seen
  and the tiring rule. The coach suggests the most telling height while kicks are free, and after
  that another kick only if, looking one kick ahead, it's worth its cost.
- **The show** gives each dancer one kick, and a hit wins a point for each inch above 72.
- **The score** is what your heights win on average, by their true odds, as a share of what the best
  heights would win for fresh dancers. So tiring a dancer costs you, and the show's luck doesn't.

## What's proved

These hold for every input to the code in site/src/rules.

- Raising the hat never improves a dancer's chance in the same condition, and nor does tiring. No
  hit is certain, and a kick at a dancer's present reach is an even chance.
- Every troupe has a steady, an uneven and an erratic dancer.
- Dancers tire just as the rule says, and never recover. A practice kick is refused only when the
  dancer is worn out or the show has begun, and is always refused then.
- A move changes nobody's talent, and a kick or a choice changes no other dancer.
- The show can't begin until everyone has a height, and once it has, nothing can be changed. An
  evening lists no performances, which hold the talents, before then.
- Each height earns exactly its true odds times its points, and whether the show's kick landed makes
  no difference to that.
- No height is worth more than the one called best. The perfect score is the best for fresh dancers,
  and what's earned, lost to heights and lost to tiring adds up to it.

The coach's fairness isn't a claim, but follows from the types. `coach.advise` is given only a
`Practice`, which holds the number of free kicks and the hits and misses, and a dancer's talent is a
private field. The talents do come from the troupe's number, so someone who runs this code, or plays
a troupe twice in different browsers, can know them.

## What's only tested

- That the curve has the shape above, and that kicks land as often as their odds say.
- That a dancer's name and place say nothing about their talent.
- The coach's arithmetic, against answers from a separate program. Following the coach scores about
  93%.
- The chart of the show's luck.
- Saving and restoring an evening, including from two tabs at once and with storage full or damaged.
- All that the page draws and does. Page tests read back its figures and curves, and interrupt its
  kicks and its show. A miss is always drawn six inches short, so the picture gives no clue.

The sound is tested only for turning on and off, and nobody has listened to it. 

## The code

| In site/src | What it has |
|-|-|
| rules/ | The game and its claims, with no vars or views |
| evenings.stet, session.stet, leaping.stet | The saved evening, the player's place in it, and the leap that's in the air |
| stage/ | The barn, the figures and the somersault |
| practice/, show/, results/ | The three screens |

The page uses Stet's look, icons, tabs, dialog, toasts, shortcuts and data_table. It leaves out
tooltips, since a finger can't hover and the one readout that follows the pointer is part of a
chart. Stet has no part for charts, so those are SVG.
