# A Nest in Warm Ash

A game for a web page. You're a maleo, a bird that buries its egg in volcanic ash and leaves it to
hatch. Hidden vents give the ash steady heat, and the sun's warmth sinks in late and fades with
depth. With a few readings, you have to tell the two apart and find a spot that stays at 32–35 °C
all day.

1. **Aim** by pointing at the ash, or with the sliders or the arrow keys. Choose an hour, and probe.
2. **Take away the sun.** Probe at an hour when it adds nothing at that depth, or probe one spot at
   two hours to measure it. The notebook and the chart show what your readings prove.
3. **Flag the vents and bury the egg.** The real temperatures are revealed, and pulse through the
   incubation. Afterward you can look at any spot, at any hour.

There are five levels, with 10,000 slopes each. A slope has three feathers to win: for hatching the
egg, for flagging every vent to within 20 cm, and for hatching it within 5 cm of the shallowest safe
depth. The page's address names the slope, so you can send it to a friend. Your best scores and your
moves on the last 100 slopes are kept in the browser.

    stet run --watch    # serves it at http://127.0.0.1:8080
    stet prove          # proves the claims
    stet test           # runs the tests, for which the page needs Chromium
    stet release        # writes the site to site/dist

It's written in Stet, whose pages are experimental. This one has been tried only in Chromium.

## The rules that it keeps

These are proved, for every call that returns:

- **Each probe spends exactly one reading.** A probe is refused, and costs nothing, just when no
  reading is left, the spot can't be dug, or the egg is already buried (`game.stet`).
- **The same place and hour always give the same temperature.** Every reading in a game is the
  ground's temperature there and then, and no move changes the ground (`game.stet`).
- **A slope is kept only if some diggable spot stays within 32–35 °C all day.** A game can't be made
  from any other, and its egg can be buried in any diggable spot (`hatching.stet`, `game.stet`).
- **Hatching is judged over the whole day.** An egg hatches just when all 1,440 minutes are within
  the range, ends included (`hatching.stet`, `score.stet`).
- **The notebook never misleads.** A spot that it calls safe is safe, one that it rules out isn't,
  and the real sun is always among those that it thinks possible (`notebook.stet`). That it ever
  narrows things down is only tested.
- **At a spot's two quiet hours the sun adds nothing,** so a reading then is all steady heat.

These are only tested:

- The model of the heat: that the sun's wave is a cosine that lags and fades with depth, and how a
  vent's heat and a palm's shade spread. The proofs take its temperatures as given, and likewise
  which spots can be dug.
- That each of the 50,000 addresses gives a slope with at least eight safe spots, and, for a sample
  of them, that an address gives the same slope each time.
- The feathers, and saving and resuming a game, including from two tabs.
- That the page passes the right moves to the rules, and all that it shows. Page tests compare its
  sentences, table, chart and some of the canvas's pixels with answers worked out by hand. The
  canvas's labels are tested as text, but aren't read back from its pixels.

## Where the brief was silent

- A probe is at a whole hour, on a grid of 10 cm by 5 cm. The hours can be taken in any order,
  since every day is the same.
- Repeating a probe costs a reading like any other, so the page asks first.
- A vent is marked by its place along the slope, and there's one flag for each vent.
- The heat is a plausible sketch, in tenths of a degree, and isn't measured from a real nest. The
  heat map's hatching band fades out over the half degree beyond each of its ends.

## The code

It's all in site/src.

| Part | Files |
|-|-|
| The rules, with no vars or views | `units`, `sun`, `ground`, `hatching`, `game`, `notebook`, `score`, `levels`, `island`, `journal` |
| The state | `travel` for the slope and its saved game, `play` for the aim and the time-lapse, and `keys` |
| The views | `app`, `stage`, `day`, `controls`, `notes`, `incubating`, `ending`, `trail`, `help` |
| Their words, layout and timing | `words`, `chart`, `lapse` |
| The canvas | `paint/`, beginning with `scene` |

A slope is rebuilt from its seed, so changing `island` or the model of the heat changes the slopes
behind old links and saved games.

The page uses Stet's look, icons, dialog, toasts, shortcuts and data table. The day's chart is drawn
by hand, since Stet has no part for charts here. The row of levels doesn't use widgets/tabs, whose
arrow keys would open a slope, and add to the history, for each level that they passed.
