# Reviews

The bugs below have since been fixed, and the owner has settled the questions. README.md says what
holds today.

## 2027-01-09, at 2b38c0b

One small bug, in the picture's labels. I found no wrong number, and no data lost beyond the limits
that README.md names.

### What I tried

I played the released page in Chromium, by mouse, keys and touch, on screens 320 to 1280 px wide.

- Thirty random games across the six levels, each with a reload. Every probe cost one reading, and
  every low and high that was told for an egg's spot (33 of 40 eggs) matched the question and the ending.
- Keys held down, keys behind a dialog, and double clicks and taps, including on a button that lies
  just where the question's answer appears. None spent a second reading or buried an egg unasked.
- Killing the browser just after a move, two tabs taking turns, Back after another tab's move, a
  reload during the time-lapse, odd links, a 101st game, and a tab left open from before Laying Day.
- Eggs 40 and 50 cm apart, a probe at 05:00, the last reading, and crowded labels.

### Bug: a label that gives way to the aim's ring can fall off the picture

- **Input.** On a screen of 390 by 800, open 1-2. At 12:00, probe 0.7 m, 65 cm; 0.9 m, 65 cm;
  0.3 m, 70 cm; and 1.4 m, 50 cm, in that order. Aim at 3.0 m, 30 cm, and four labels show. Now aim
  at 1.3 m, 60 cm.
- **Right answer.** All four can still be read. README.md says that a label moves to another side of
  its bead or farther out, and that none is lost by giving way.
- **What it did.** Only three show. "41.5–41.9°" is written 302 px down a picture that's 290 px tall.
  Its bead's line runs down through its neighbor's label, so both beads seem to read "45.4–45.8°".
  The notebook's table stays right.
- **Also seen** with two readings, at 568 by 260. On 1-2 at 12:00, probe 0.5 m, 70 cm and then
  0.3 m, 70 cm, and aim at 0.8 m, 55 cm. "38.3–38.5°" is lost.

### For the owner to decide

1. **A player who never probes a spot twice is not told a low or a high.** The ticket asks for them
   at every probed spot, and README.md holds them back on purpose, to keep the sun hidden. On 1-4821,
   probe just 1.0 m, 50 cm at 05:00, and the page says "Measure the sun to learn its low and high."
   On 4-1, seven probes at 35 cm and 02:00, from 0.5 m to 3.5 m, get that at all seven spots.
2. **That advice is given even when it can't be followed:** with no reading left, as on 4-1 above, or
   beside "The day is over" after a probe at 05:00 on 6-77.
3. **Not every pair of hours measures the sun.** The first steps say to "probe one spot at two hours
   to measure it". On 1-4821, probe 2.0 m, 5 cm at 08:00 and 20:00, the two hours that the page
   offers as buttons. Two readings are gone, and the sun is still ±8–20°. Only the help says which
   hours to use.
4. **Laying Day's refusals can move the buttons on a phone.** At 412 by 915 on 6-5, probe 2.0 m, 5 cm
   at 06:00 and 14:00, and 1.1 m, 50 cm at 15:00. Scroll to the foot of the page, and move the aim up
   to 40 cm. The buttons drop 38 px. At the top of the page they stay put.

## 2027-01-09, a second look, at c38672d

One new bug: the picture doesn't survive a restart of the browser's graphics. I found no wrong
number and no lost data. The program hasn't changed since the review above, so its bug is still open.

### What I tried

I played the released page in Chromium, where the review above hadn't looked.

- Twenty-four games, four on each level, against a separate copy of the heat model and the scoring,
  at pixel ratios of 1 to 1.5. Flags stood 0, 20 and 30 cm from their vents. The readings, feathers,
  best scores, endings, suggested nests and revealed temperatures that I compared all agreed.
- The fingerprints of all 60,000 slopes, run as JavaScript, which is what the page runs. They match.
- Storage that's blocked, and storage that fills up and is then freed. The page warns and plays on,
  and saves the missed moves with the next one once there's room.
- A tab that's frozen, or has gone to another site, while a second tab plays. It catches up.
- Double clicks and taps on "On to…" with the next slope's Probe button beneath. None spent a reading.
- Caps Lock, Ctrl+F, keys on a slider, a drag that ends off the picture, the sliders across thin ash
  and between levels, a full notebook, the help over the time-lapse, and reduced motion.
- Screens 320 to 2560 px wide, larger text, high contrast, pinching, and a restart of the graphics.

### Bug: the picture stays broken after the browser restarts its graphics

- **Input.** On a touch screen of 390 by 800 with a pixel ratio of 2, open 1-4821 and probe 1.0 m,
  50 cm at 05:00. Then have the browser lose its canvases and give them back, as it may when a phone
  is short of memory or a graphics driver resets. I forced that with DevTools' command
  `Browser.crashGpuProcess`, and haven't seen how often it happens unaided. Headless Chromium was
  given `--enable-gpu --use-angle=swiftshader --enable-unsafe-swiftshader --ignore-gpu-blocklist
  --enable-gpu-rasterization`. Wait a few seconds, and tap the reading's bead.
- **Right answer.** The picture is as it was, since the browser has restored the canvas and the page
  is drawing on it again. The tap aims at 1.0 m, 50 cm, since README.md says to aim by pointing.
- **What it did.** The picture is drawn at half size in its top left corner, with sea in place of the
  ash and the rock. Tapping the bead aims at 0.2 m, 5 cm, and the page says "You haven't probed this
  spot." So a player who goes by the picture would probe the wrong place. It was still so half a
  minute later, and it stays half size through more probes and the ending. Nothing tells the player
  what to do. A reload or turning the phone mends it, and the game is kept.
- **Also seen** at 1280 by 800 with a pixel ratio of 1. The size and the aim stay right there, but the
  ash, the rock and the sun's wave are gone.

### For the owner to decide

1. **On the ticket's phone, the low and high are a scroll away.** Play case 1 by touch at 390 by 800.
   The spot's text runs from 761 to 875 px down, so the screen ends at "too hot and too cold for an".
   Both new sentences can be read by scrolling. Is that what case 6 means by "can be read"?
2. **A refusal covers the buttons that are needed next.** On that phone, open 6-5, aim at 2.0 m, 50 cm,
   and tap "Bury an egg". The warning lies over Flag and Bury for five seconds, unless it's closed.
3. **Pinching the picture to zoom also moves the aim.** On that phone, a pinch around the first aim on
   1-4821 took it from 2.0 m to 1.2 m. It costs nothing unless the player then probes without looking.
4. **A light high-contrast theme all but hides the chart and the notebook's marks.** With forced colors
   on, open 6-9 and probe 1.0 m, 40 cm. The curve and the marks are near white on white, and the
   hatching range's band is gone. The picture and the sentences can still be read.
5. **Larger text overflows a small phone.** With the browser's font at 20 px on a touch screen 360 px
   wide, the ending of 1-4821 is 23 px wider than the screen after a hatch at 1.0 m, 50 cm.
