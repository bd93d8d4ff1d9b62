# A Nest in Warm Ash

This is a game for a web page, in which a nature lover learns to tell the ground's own heat from the
sun's. You're a maleo, a bird that buries its egg in volcanic ash and leaves it to hatch. Hidden
vents give the ash steady heat, and the sun's warmth sinks in late and fades with depth. With a few
readings, you have to find a spot that stays at 32–35 °C all day.

## Run it

    stet run --watch       # serves it at http://127.0.0.1:8080
    stet prove             # proves the claims
    stet test --scripts    # runs the tests, which need Chromium, and Python for those in test/
    stet release           # writes the site to site/dist

## A short game

Open <http://127.0.0.1:8080/?slope=1-4821>, in a private window if you've played that slope before.
You have ten readings. Aim by pointing at the ash, or with the sliders or the arrow keys, and choose
the hour with the slider under the chart.

1. **Measure the sun.** Aim 2.0 m along and 5 cm down. Probe at 14:00, and you feel 39.7°. Probe at
   02:00, and you feel 13.7°. The notebook now says "Sun at the surface: ±17°".
2. **Feel the steady heat.** Aim 0.7 m along and 50 cm down, where the page says that the sun adds
   nothing at 05:00. Keep that depth and hour from here on. Probe there and at 1.9 m. Both feel
   30.8°, which is too cold, and since they match, the vent should lie halfway between.
3. **Flag the vent.** Probe at 1.3 m, and you feel 35.0°. The page says "Over a day it runs from
   33.8° to 36.2°. That's 1.2° too hot." Press "Flag a vent".
4. **Find the edge of its heat.** Probe at 1.0 m, and you feel 33.4°. The page says "An egg would be
   safe all day. Over a day it runs from 32.2° to 34.6°. That's 0.2° to spare."
5. **Bury the egg.** Press "Bury the egg" and then "Bury it". Watch the ground's temperatures pulse,
   or skip to the end. The page says "It hatched!", and you've won all three feathers.

## The rules

### Slopes

There are six levels, with 10,000 slopes each. A slope is kept only if some diggable spot is safe,
which means that it stays within 32–35 °C, ends included, for all 1,440 minutes of the day. Every
slope has at least eight safe spots, and its vents are at least 1 m apart.

The ground stays hidden until the last egg is buried. Before then, a game tells only its rules, its
ash and palms, how many vents it has, and your moves with what they felt. Afterward a time-lapse
plays the incubation, and you can look at any spot at any hour.

### Moves

A move is a probe, a flag or an egg, and a click or a key makes just one. A move changes nothing
else in its game, and never gives back an hour, a reading or an egg. A refused move changes nothing.

- **A probe** spends exactly one reading. It's made at a whole hour, on a grid of 10 cm by 5 cm. It's
  refused just when no reading is left, the spot can't be dug, its hour has passed, or the last egg
  is buried. On the first five levels the hours can be taken in any order, since every day is the
  same. The same place and hour always give the same temperature, and a repeat still costs a
  reading, so the page asks first.
- **A flag** marks a vent by its place along the slope. There's one flag for each vent.
- **An egg** hatches just when its spot is safe. A lone egg can go in any diggable spot. An egg never
  moves, so the page asks first, and the question names and describes that egg's own spot. If another
  tab buries an egg in the meantime, the yes buries nothing, since it might now end the game.

On the first five levels, a slope has three feathers to win. They're for hatching the egg, for
flagging every vent to within 20 cm, and for hatching it within 5 cm of the shallowest safe depth.
A level's best score rises to what a finished game there has won, and no other move changes it.

### What your readings prove

The notebook and the chart show what your readings prove, and looking costs nothing.

- **A probed spot has a mark.** It's a disc if the spot is safe, a triangle if it's in doubt, and a
  cross if it's ruled out. "Too cold" means a steady heat under 32 °C, and "too hot" means one over
  35 °C. A spot is called both whenever your readings prove that it gets both.
- **The sun can be taken away.** At two quiet hours of the day it adds nothing to a spot. One reading
  then, or two there that are twelve hours apart, give the steady heat exactly. Two readings of one
  spot 5 cm down, at 14:00 and 02:00, measure the sun, though other pairs may not.
- **A spot's low and high are told once your readings fix them both,** since the real numbers would
  otherwise give away the sun. That's at every probed spot once the sun is measured, and sooner at
  one so deep that the suns still possible all swing it alike. The page then sets them against
  32–35 °C: so much to spare at the nearer end, nothing to spare, or so much too cold, too hot or
  both. The panel and the question before burying have the same sentences, and the ending has the
  same numbers, whatever hour is chosen.
- **You're sent to measure the sun only while you can probe.** Until a spot's low and high are
  fixed, the page says "Measure the sun to learn its low and high." With no reading or no hour left,
  it says "Your readings leave its low and high unknown", and Thin Ash's brief drops "Learn how strong
  it is". The help is about any game, so it always explains how the sun is measured.

### Laying Day

The sixth level has slopes like Palm Shade's, 14 readings, three eggs and one day. A slope is kept
only if it has three safe spots where all three eggs can lie together.

- **The clock** runs from 06:00 through 05:00 next morning, and so do the chart and the sliders. The
  keys stop at either end. A probe uses up its hour and every earlier one, while flags and eggs take
  no time. The chosen hour then moves to the next in every tab, or stays at 05:00. You can look at a
  past hour, but a quiet hour that has passed is never offered, even once the game is over.
- **The page guards your readings.** It asks before a wait just when that would skip an hour and
  leave fewer hours than readings. A double click takes one reading, as do two taps within 0.4 s.
- **An egg** lies 40 cm down at most, and at least 50 cm along the slope from each of the others.
  Stripes show where the next can't go. An egg changes no temperature and blocks no probe. The first
  two tell you nothing, and the third ends the game.
- **The feathers** are for hatching at least one egg, flagging every vent, and hatching all three. If
  any egg fails, the page shows and names three nests that together would have worked. They're the
  two allowed ones that are farthest apart and one between, wherever your own eggs lay.
- **The record** is the most readings that you've had left with all three hatched. It can be 0, and
  a tie doesn't beat it. The ending of the game that holds it says so.

### The picture and the page

- **A reading leaves a bead** in the shape of its mark. On the revealed picture a bead lies on a dark
  square, or on its egg, and still shows only what the readings proved. If its spot is really safe,
  that spot's dot is drawn on top.
- **A label** lies wholly within the picture and near its bead. It can't cover the ring of your aim,
  a bead, an egg or another label, and its line can't run through another bead or label. The aimed
  spot's gets room first, and then the newest. One that would hide the ring moves to another side of
  its bead, or farther out, and the others stay put unless one has to move for another to fit.
- **A refusal** gives its reason for five seconds, or until the next, and is announced to a screen
  reader. It lies over the picture's key, or if that's out of sight, in the nearest place on the
  screen that has no button or slider. If there's no such place, the page scrolls just far enough to
  show it. A link that names no slope, or that can't be copied, is told of in the same way. Notices
  about saving and "Link copied" aren't refusals, and may lie over a button.
- **On a touch screen** the picture fits, leaves room to scroll by, and is in sight when the
  time-lapse starts. A spot's longest text fits too, and doesn't move the buttons.
- **If the browser wipes a canvas,** the picture is as it was within two seconds of getting it back.
- **With forced colors on,** the chart, the marks, the swatches and the other shapes have a contrast
  of 3 with what's behind them. The picture keeps its own colors.

### Links and saved games

The page's address names the slope, so you can send it to a friend, and a link or a saved game always
opens the same slope. Your best scores and your moves on the last 100 slopes are kept in a journal
in the browser, which is the same in every tab and outlasts a crash. A journal that the page's first
version saved elsewhere is carried over once, at the first move.

An address that names no slope opens the one that you last moved on. After a crash the page goes
there as the journal comes back, unless you've since followed a link, chosen a slope, or made a move
in any tab.

If the page can't read the journal, it says so until you dismiss that or make a move. It starts
afresh, or from what the first version saved if that can be read. Only a move replaces the damaged
text, so a reload before then tells you again.

## Its limits

- **It has been tried only in Chromium.** It's written in Stet, whose pages are experimental.
- **The heat is a plausible sketch,** in tenths of a degree, and isn't measured from a real nest. The
  heat map's hatching band fades out over the half degree beyond each of its ends.
- **A vent may have no peak of its own,** and show only as a shoulder beside a stronger one. Along
  the deepest row that's all ash, a weak vent has no peak within 20 cm on 10% of Crater Rim's slopes,
  1% of Palm Shade's and 0.2% of Twin Vents'. The page warns of this. Those slopes stay as they are,
  so that every link keeps its slope.
- **Laying Day's sun is mostly weak,** since a strong one seldom leaves three safe nests at 40 cm or
  less. About three slopes in four have a sun of 12° or less, out of 8–20°.
- **A crowded picture leaves some labels out,** line and all, though their numbers are in the
  notebook. On a phone that's rare with up to five readings, and usual with ten close together.
- **A pinch on the picture also moves the aim.** That costs nothing, but look before you probe.
- **Laying Day's standing reasons can shift the buttons** as they come and go, on a phone that's
  scrolled to the foot of the page.
- **Large text can overflow a narrow phone's ending,** as a 20 px font does at 360 px wide.
- **There's no list of saved games.** A level's button returns only to the slope that was last
  played there, and only if it's unfinished. Any other game needs its link, or Back.
- **Only 100 games are saved.** A move on a 101st slope forgets the one that was played longest ago,
  without a word, even if it's unfinished. The feathers that it won are kept.
- **Two tabs that move at once can lose a move.** A browser doesn't lock its storage, so of two
  moves within a few milliseconds, one may be lost.
- **A move that's made just before a crashed journal comes back isn't merged with it,** so one of the
  two may be lost.
- **A tab that has been open since before Laying Day has to be reloaded.** It can't read a journal
  that has that level in it, and says so. Moves made there aren't saved, which it also says, and
  the saved games are left as they were.
- **Nothing stops a player who sets out to cheat.** The slope is made in the browser, and clearing
  its storage or using another gives a fresh try.

## What is proved

The proofs are about the answers that the game works out, and not about how the page shows them.
They take the ground's temperatures as given, and likewise which spots can be dug. They assume that
the browser gives back what was saved. They don't rule out the code stopping with an error, or never
finishing.

- Every slope has a safe spot. On Laying Day it has three where the eggs can lie together, and the
  nests that an ending suggests are three such spots. An egg hatches just when its spot is safe
  (`hatching`, `island`, `score`).
- A move is allowed just when the rules say, and does only its own job, so a probe spends exactly one
  reading. Other slopes' games are left alone, unless a 101st pushes out the oldest. Only Laying Day
  uses up hours, and if there's ash all along, two eggs always leave room for the third (`rules`,
  `game`, `journal`).
- Every reading is the ground's temperature there and then. No move changes the ground, which stays
  hidden until the last egg is buried (`game`).
- The page asks before it buries an egg, about that egg's own spot, and before each wait that the
  rules name. These two proofs rest on Stet's experimental model of a page (`app`).
- The notebook never misleads. A spot that it calls safe, ruled out, too cold, too hot or both really
  is, and one that has felt too hot is never called only cold, or the reverse. The real steady heat
  and sun are within its ranges (`proofs/notebook`).
- The notebook narrows things down. A quiet hour or two opposite ones give the steady heat, every
  probed spot has a mark, and none is in doubt once the sun is known (`proofs/notebook`).
- A spot's low and high are the real ones, and are told just when they're fixed. Their margin and
  the advice to measure the sun follow the rules, and the margin is "to spare" just when the spot is
  safe (`proofs/notebook`, `words/finding`, `proofs/words`).
- The feathers, the best scores and the record are won just as the rules say (`score`, `journal`).
- Any label that's shown lies within the picture, and during the search it's clear of the ring. That
  doesn't say that any is shown (`paint/labels`).
- The place that's chosen for a refusal overlaps none of the controls that were measured, and no
  passing warning is a toast in the corner (`clearing`, `app`).
- A slope's code, such as 2-4821, is read back as that level and slope (`island`).

The compiler checks two more things:

- No view or painter can reach the ground except by `Game.revealed`. A game's slope is private, and
  package.stet lists all that they may ask of `game`, `island`, `journal`, `saving` and `travel`.
  Making the slope public, or changing what one of `travel`'s listed names gives, could still give it
  away.
- Nothing saves or wipes the journal but `travel.make`, which makes a move (`app`).

## What is only tested

The rest of the rules are only tested.

- The ground and safe spots of all 60,000 slopes are compared with recorded fingerprints, as are the
  temperatures of 300. The levels' readings and two old journals are recorded too (`links.tests`).
- The model of the heat is tested: the sun's cosine wave, how a vent's heat and a palm's shade
  spread, and that two shallow readings measure the sun.
- Page tests check that a click or a key makes the right move, and compare what's shown with answers
  worked out by hand. They cover the short game above, Thin Ash's brief, Laying Day's controls, and
  that no other wait is questioned. Sample slopes show that the picture gives nothing away.
- Each spot's sentences and mark are compared with a slow model (`reasoning.tests`).
- Labels are tested for finding room and keeping clear of each other. The layout is tried on ten
  touch screens, and refusals are seen to be in sight and in the clear on eleven screens. No test
  makes a browser refuse to copy a link.
- Saving is tested in two tabs, with a damaged journal, and after an imitated crash.
- The scripts in test/ restart Chromium's graphics, wipe each canvas, and force colors in a light
  theme and a dark one.

## The code

It's all in site/src, apart from those scripts.

| Part | Files |
|-|-|
| The rules, with no vars or views | `units`, `sun`, `ground`, `rules`, `hatching`, `game`, `notebook`, `score`, `levels`, `island`, `journal` |
| The state | `travel` for the slope and its game, `saving` for storage and crashes, `play` for the aim, the hour and the time-lapse, and `keys` |
| The views | `app`, `stage`, `day`, `controls`, `notes`, `marks`, `incubating`, `ending`, `trail`, `help`, `refusal` |
| Their words, layout and timing | `words` with its parts in `words/`, `chart`, `clearing`, `lapse` |
| The canvas | `paint/`, beginning with `scene` |
| The longer proofs | `proofs/` |
| What the tests share | `player.tests` for steps on the page, `expected.tests` for sentences and colors, and `samples.tests` for simple ground |

A slope is rebuilt from its seed, so changing `island` or the model of the heat would change the
slopes behind old links and saved games. `links.tests` fails if it does.

The page uses Stet's look, icons, dialog, toasts, shortcuts and data table. The day's chart is drawn
by hand, since Stet has no part for charts here. The row of levels doesn't use widgets/tabs, whose
arrow keys would open a slope, and add to the history, for each level that they passed. Laying Day's
three fates are buttons that move the aim, and not a table. A refusal isn't in widgets/toasts, whose
warnings pile up in a fixed corner, or in widgets/floating, which keeps to the window but takes no
account of what it covers.
