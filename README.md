# A Nest in Warm Ash

A game for a web page. You're a maleo, a bird that buries its egg in volcanic ash and leaves it to
hatch. Hidden vents give the ash steady heat, and the sun's warmth sinks in late and fades with
depth. With a few readings, you have to tell the two apart and find a spot that stays at 32–35 °C
all day.

1. **Aim** by pointing at the ash, or with the sliders or the arrow keys. Choose an hour, and probe.
2. **Take away the sun.** Probe at an hour when it adds nothing at that depth, or measure it by
   probing one spot 5 cm down at 14:00 and 02:00. The notebook and the chart show what your
   readings prove. A probed spot is marked with a disc if it's safe, a triangle if it's in doubt, and
   a cross if it's ruled out.
3. **Flag the vents.** They're at least 1 m apart, and one that's near a stronger one may show only
   as a shoulder in the steady heat.
4. **Bury the egg.** The real temperatures are revealed, and pulse through the incubation. Afterward
   you can look at any spot, at any hour. Your readings' beads stay on the picture.

There are six levels, with 10,000 slopes each. On the first five, a slope has three feathers to win:
for hatching the egg, for flagging every vent to within 20 cm, and for hatching it within 5 cm of the
shallowest safe depth. The page's address names the slope, so you can send it to a friend. Your best
scores and your moves on the last 100 slopes are kept in the browser, even if it crashes.

    stet run --watch       # serves it at http://127.0.0.1:8080
    stet prove             # proves the claims
    stet test --scripts    # runs the tests, which need Chromium, and Python for those in test/
    stet release           # writes the site to site/dist

It's written in Stet, whose pages are experimental. This one has been tried only in Chromium.

## A spot's low and high

Aim at a spot that you've probed, and the page adds "Over a day it runs from 32.2° to 34.6°." It then
sets those against 32–35 °C: so much to spare at the nearer end, nothing to spare, or so much too
cold, too hot or both. The question before you bury an egg there says the same. They're the numbers
that the ending gives, whatever hour is chosen, and looking costs nothing.

**They're told only once your readings fix them both.** That's at every probed spot once the sun is
measured, and sooner at one so deep that the suns still possible all swing it alike. Until then the
page says "Measure the sun to learn its low and high." The real numbers would give away the hidden
sun for one reading, and a guess wouldn't match the ending.

With no reading left, or once Laying Day's day is over, that sentence is "Your readings leave its low
and high unknown." Thin Ash's brief likewise says "Learn how strong it is" only while you can probe.
The help, which is about any game, always explains how the sun is measured.

## Laying Day

The sixth level has slopes like Palm Shade's, 14 readings, three eggs and one day.

- **The clock** runs from 06:00 through 05:00 next morning. A probe uses up its hour and every
  earlier one, and the chosen hour moves to the next. You can look at a past hour, but not probe
  then. The page asks before a wait that would leave fewer hours than readings, and never offers a
  quiet hour that has passed. A double click takes one reading. Flags and eggs take no time.
- **An egg** lies 40 cm down at most, and at least 50 cm along the slope from each of the others. It
  can't be moved, changes no temperature and blocks no probe. The first two tell you nothing, and
  the third ends the game.
- **The feathers** are for hatching at least one egg, flagging every vent, and hatching all three. If
  any egg fails, the page shows and names three nests that together would have worked. A slope is
  kept only if it has three.
- **The record** is the most readings that you've had left with all three hatched.

## Its limits

- **A vent may have no peak of its own.** Along the deepest row that's all ash, a weak vent has no
  peak within 20 cm on 10% of Crater Rim's slopes, 1% of Palm Shade's and 0.2% of Twin Vents'. Those
  slopes stay as they are, so that every link keeps its slope, and the page warns of a shoulder.
- **A crowded picture leaves some labels out.** A label has to lie wholly within the picture and
  near its bead. It can't cover the ring, a bead, an egg or another label, and its line can't run
  through another bead or label. One that finds no such place is left out, line and all, and its
  number is in the notebook. The aimed spot's gets room first, and then the newest. On a phone that's
  rare with up to five readings, and usual with ten close together.
- **A pinch on the picture also moves the aim.** That costs nothing, but look before you probe.
- **Laying Day's reasons can shift the buttons** as they come and go, on a phone that's scrolled to
  the foot of the page.
- **Large text can overflow a narrow phone's ending,** as a 20 px font does at 360 px wide.
- **There's no list of saved games.** A level's button returns only to the slope that was last
  played there, and only if it's unfinished. Any other game needs its link, or Back.
- **Only 100 games are saved.** A move on a 101st slope forgets the one that was played longest ago,
  without a word, even if it's unfinished. The feathers that it won are kept.
- **Two tabs that move at once can lose a move.** A browser doesn't lock its storage, so of two
  moves within a few milliseconds, one may be lost.
- **A move just after a crash can be lost, or lose others.** A move that's made just before a
  crashed journal comes back isn't merged with it, so one of the two may be lost.
- **A tab that has been open since before Laying Day has to be reloaded.** It can't read a journal
  that has that level in it, and says so. Moves made there aren't saved, which it also says, and
  the saved games are left as they were.
- **Laying Day's sun is mostly weak,** since a strong one seldom leaves three safe nests at 40 cm or
  less. About three slopes in four have a sun of 12° or less, out of 8–20°.

## The rules that it keeps

The rules below are proved, with four gaps that they all share:

- The proofs are about the answers that the game works out. That the page asks about the right game,
  spot and hour, and then shows the right words, digits and shapes, is only tested.
- They take the ground's temperatures as given, and likewise which spots can be dug.
- They assume that the browser gives back what was saved. "Its limits" says when it may not.
- They don't rule out the code stopping with an error, or never finishing.

The rules:

- **Each probe spends exactly one reading.** A probe is refused, and costs nothing, just when no
  reading is left, the spot can't be dug, its hour has passed, or the last egg is buried
  (`game.stet`, `journal.stet`).
- **A move does one thing.** A probe, a flag or an egg changes nothing else in its game, and a
  refused move changes nothing at all. No move gives back an hour, a reading or an egg. Other slopes'
  games are left alone, except that a 101st game pushes out the oldest (`journal.stet`).
- **On Laying Day, a probe uses up its hour and every earlier one,** counting from 06:00. No other
  level has a clock. The page asks before a wait that skips an hour and leaves fewer hours than
  readings (`game.stet`, `app.stet`). That it asks about no other wait is only tested.
- **An egg is buried just when the rules allow it,** and never moves. A lone egg can go in any
  diggable spot. Laying Day's three lie 40 cm down at most and at least 50 cm apart. If there's ash
  all along the slope, the first two always leave room for the third (`rules.stet`, `game.stet`).
- **The page asks before it buries an egg,** and the question names and describes that egg's own spot
  (`app.stet`). This proof, and that of asking before a wait, rest on Stet's experimental model of
  a page.
- **The same place and hour always give the same temperature.** Every reading is the ground's
  temperature there and then, and no move changes the ground (`game.stet`).
- **A slope is kept only if some diggable spot stays within 32–35 °C all day.** A Laying Day slope
  has three such spots where all three eggs can lie together, and the nests that its ending suggests
  are three of those (`hatching.stet`, `island.stet`, `score.stet`).
- **Hatching is judged over the whole day.** An egg hatches just when all 1,440 minutes are within
  the range, ends included (`hatching.stet`, `score.stet`).
- **The ground stays hidden until the last egg is buried.** Before then, a game tells only its rules,
  its ash and palms, how many vents it has, and your moves with what they felt (`game.stet`).
- **The notebook never misleads.** A spot that it calls or marks safe is safe, and one that it rules
  out isn't. "Too cold" means a steady heat under 32 °C, "too hot" means one over 35 °C, and a spot
  that it calls both really gets both. A spot that has felt too hot is never called only cold, or the
  reverse. The real steady heat and the real sun are within the ranges that it gives
  (`notebook.stet`).
- **The notebook narrows things down.** At two hours of the day the sun adds nothing to a spot. One
  reading then, or two there that are twelve hours apart, give its steady heat exactly. Every probed
  spot has a mark, and none is in doubt once the sun is known (`notebook.stet`). How the sun comes to
  be known is only tested: two readings 5 cm down, at 14:00 and 02:00, measure it. Other pairs may not.
- **A spot's low and high are the real ones,** and an egg that's buried there has the same two.
  You're told them for every probed spot once the sun is known, or sooner if all the suns that the
  notebook still allows would give the same two. The panel and the question before burying then have
  the same sentences. The margin is measured as "A spot's low and high" says, and is "to spare" just
  when the spot is safe all day (`notebook.stet`, `words.stet`).
- **A spot sends you to measure the sun only while you can probe.** Where its low and high aren't
  fixed, the panel and the question say to measure it just when you have a reading and an hour left.
  Otherwise they say that the two are unknown (`words.stet`). Thin Ash's brief is only tested.
- **The feathers are won just as this page says.** A level's best score rises to what a finished game
  there has won, and no other move changes it. Laying Day's record is set the first time that all
  three eggs hatch, and rises just when they do so with more readings left (`score.stet`,
  `journal.stet`).
- **A label that's shown lies wholly within the picture,** and during the search it's clear of the
  aim's ring (`paint/labels.stet`). That doesn't say that any label is shown.
- **The place that's chosen for a refusal overlaps none of the controls that were measured**
  (`clearing.stet`), and the page shows no passing warning as a toast in the corner (`app.stet`).
  Measuring the controls, and that the place is in sight, are only tested.
- **A slope's code, such as 2-4821, is read back as that level and slope** (`island.stet`).

The compiler checks these:

- No view or painter can reach the ground except by `Game.revealed`. A game's slope is private, and
  package.stet lists all that they may ask of `game`, `island`, `journal` and `travel`. Making the
  slope public, or changing what one of `travel`'s listed names gives, could still give it away.
- Nothing saves or wipes the journal but `travel.make`, which makes a move (`app.stet`).

These are only tested:

- **A link or a saved game always opens the same slope.** The ground and safe spots of all 60,000
  addresses are compared with recorded fingerprints, and so are the temperatures of 300 slopes. Each
  slope has at least eight safe spots, and its vents at least 1 m apart. The levels' readings and
  two saved journals are recorded too (`links.tests`).
- The model of the heat: that the sun's wave is a cosine that lags and fades with depth, and how a
  vent's heat and a palm's shade spread.
- That the journal comes back from the browser's storage as it was saved, including in two tabs and
  after a crash. The tests only imitate a crash. The first version of the page saved in another
  place, and its journal is carried over once, at the first move.
- That an address that names no slope opens the one that you last moved on. After a crash the page
  goes there as the journal comes back, unless you've since followed a link, chosen a slope, or made
  a move in any tab (`returning.tests`).
- That the page says so when it can't read the journal, until you dismiss that or make a move. It
  starts afresh, or from what the first version saved if that can be read. Only a move replaces the
  damaged text, so a reload before then tells you again (`unreadable.tests`).
- That the picture fits ten sizes of touch screen, leaves room to scroll by, and is in sight when the
  time-lapse starts. A spot's longest text fits too, and doesn't move the buttons (`screens.tests`).
- That the picture is whole again within two seconds of the browser giving its canvas back, after a
  real restart of Chromium's graphics (`test/graphics.py`). It also comes back, pixel for pixel, if
  any one of its canvases is wiped in the search, the time-lapse or the ending (`test/canvases.py`).
- That with forced colors on, in Chromium's light theme and its dark one, the chart, the marks, the
  swatches and the other shapes of a search and its ending have a contrast of 3 with what's behind
  them (`test/forced_colors.py`). The picture keeps its own colors.
- That labels do find room, that they cover no bead or other label, and that no line runs through
  another bead or its label (`paint/labels.tests`). The ring is seen whole on the page too
  (`stage.tests`, `numbers.tests`).
- That a refusal is in sight, is announced, and covers no button or slider, on eleven screens and
  however they're scrolled, and on into the ending (`refusal.tests`, `clearing.tests`). A browser's
  refusal to copy a link is shown in the same way, but no test causes one.
- That a click or a key makes one move, the right one, and on the slope that the address names.
- Laying Day on the page: that the chosen hour follows the clock in every tab, that a double click or
  tap takes one reading, that no quiet hour is offered once it has passed, that each refusal gives
  its reason, and that the stripes lie where no egg can go (`clock.tests`, `eggs.tests`). Two eggs
  that will hatch are seen to look and read like two that won't (`hidden.tests`).
- All that the page shows. Page tests compare its sentences, table, chart and some of the canvas's
  pixels with answers worked out by hand. On sample slopes, they see that no safe spot or vent is
  drawn during the search, and that all are afterward. The text and place of the canvas's labels and
  rulers are read back as they're handed to the browser (`numbers.tests`), and the labels are found
  in its pixels. Each spot's sentences and the shape of its mark are compared with a slow model of
  what readings prove (`reasoning.tests`), which includes saying "both too hot and too cold"
  whenever that's proved, and giving a low and high just when they're fixed.

Nothing stops a player who sets out to cheat. The slope is made in the browser, and clearing its
storage or using another gives a fresh try.

## Where the brief was silent

- A probe is at a whole hour, on a grid of 10 cm by 5 cm. On the first five levels the hours can be
  taken in any order, since every day is the same.
- Repeating a probe costs a reading like any other, so the page asks first.
- On Laying Day the chart and the sliders run from 06:00, and the keys stop at either end of the day.
  After a probe at 05:00 the chosen hour stays there. A quiet hour that has passed isn't offered even
  once the game is over. Two taps on Probe within 0.4 s count as a double click.
- If another tab buries an egg while this one is asking, the yes buries nothing, since it might now
  end the game.
- A record can be 0 readings, and a tie doesn't beat it. The ending of the game that holds it says so.
- The three nests that an ending names are the two allowed ones that are farthest apart, and one
  between. They take no account of where your own eggs lay.
- On the revealed picture a bead lies on a dark square, or on its egg, and still shows only what the
  readings proved. If its spot is really safe, that spot's dot is drawn on top.
- A label that would hide the ring of your aim moves to another side of its bead, or farther out.
  The other labels stay where they are, unless one has to move for another to fit.
- A refusal shows for five seconds, or until the next. It lies over the picture's key, or if that's
  out of sight, in the nearest place on the screen that has no button or slider. If there's no such
  place, the page scrolls just far enough to show it. A link that names no slope, or that can't be
  copied, is told of in the same way. Notices about saving and "Link copied" aren't refusals, and
  may lie over a button.
- A vent is marked by its place along the slope, and there's one flag for each vent.
- The heat is a plausible sketch, in tenths of a degree, and isn't measured from a real nest. The
  heat map's hatching band fades out over the half degree beyond each of its ends.

## The code

It's all in site/src, apart from the scripts in test/, which drive Chromium where a page test can't.

| Part | Files |
|-|-|
| The rules, with no vars or views | `units`, `sun`, `ground`, `rules`, `hatching`, `game`, `notebook`, `score`, `levels`, `island`, `journal` |
| The state | `travel` for the slope and its saved game, `play` for the aim, the hour and the time-lapse, and `keys` |
| The views | `app`, `stage`, `day`, `controls`, `notes`, `marks`, `incubating`, `ending`, `trail`, `help`, `refusal` |
| Their words, layout and timing | `words`, `chart`, `clearing`, `lapse` |
| The canvas | `paint/`, beginning with `scene` |

A slope is rebuilt from its seed, so changing `island` or the model of the heat would change the
slopes behind old links and saved games. `links.tests` fails if it does.

The page uses Stet's look, icons, dialog, toasts, shortcuts and data table. The day's chart is drawn
by hand, since Stet has no part for charts here. The row of levels doesn't use widgets/tabs, whose
arrow keys would open a slope, and add to the history, for each level that they passed. Laying Day's
three fates are buttons that move the aim, and not a table. A refusal isn't in widgets/toasts, whose
warnings pile up in a fixed corner, or in widgets/floating, which keeps to the window but takes no
account of what it covers.
