# Reviews

## 2027-01-09, at 2b38c0b

One small bug, in the picture's labels. I found no wrong number, and no data lost beyond the limits
that README.md names.

### What I tried

I played the released page in Chromium, by mouse, keys and touch, on screens 320 to 1280 px wide.

- Thirty random games across the six levels, each with a reload. Every probe cost one reading, and
  every low and high that was told for an egg's spot (33 of 40 eggs) matched the question and the ending.
- Keys held down, keys behind a dialog, and double clicks and taps, including on a button that lies
  just where the question's answer appears. None spent a second reading or buried an egg unasked.
- Killing the browser just after a move, two tabs taking turns, Back after another tab's move, a
  reload during the time-lapse, odd links, a 101st game, and a tab left open from before Laying Day.
- Eggs 40 and 50 cm apart, a probe at 05:00, the last reading, and crowded labels.

### Bug: a label that gives way to the aim's ring can fall off the picture

- **Input.** On a screen of 390 by 800, open 1-2. At 12:00, probe 0.7 m, 65 cm; 0.9 m, 65 cm;
  0.3 m, 70 cm; and 1.4 m, 50 cm, in that order. Aim at 3.0 m, 30 cm, and four labels show. Now aim
  at 1.3 m, 60 cm.
- **Right answer.** All four can still be read. README.md says that a label moves to another side of
  its bead or farther out, and that none is lost by giving way.
- **What it did.** Only three show. "41.5–41.9°" is written 302 px down a picture that's 290 px tall.
  Its bead's line runs down through its neighbor's label, so both beads seem to read "45.4–45.8°".
  The notebook's table stays right.
- **Also seen** with two readings, at 568 by 260. On 1-2 at 12:00, probe 0.5 m, 70 cm and then
  0.3 m, 70 cm, and aim at 0.8 m, 55 cm. "38.3–38.5°" is lost.

### For the owner to decide

1. **A player who never probes a spot twice is not told a low or a high.** The ticket asks for them
   at every probed spot, and README.md holds them back on purpose, to keep the sun hidden. On 1-4821,
   probe just 1.0 m, 50 cm at 05:00, and the page says "Measure the sun to learn its low and high."
   On 4-1, seven probes at 35 cm and 02:00, from 0.5 m to 3.5 m, get that at all seven spots.
2. **That advice is given even when it can't be followed:** with no reading left, as on 4-1 above, or
   beside "The day is over" after a probe at 05:00 on 6-77.
3. **Not every pair of hours measures the sun.** The first steps say to "probe one spot at two hours
   to measure it". On 1-4821, probe 2.0 m, 5 cm at 08:00 and 20:00, the two hours that the page
   offers as buttons. Two readings are gone, and the sun is still ±8–20°. Only the help says which
   hours to use.
4. **Laying Day's refusals can move the buttons on a phone.** At 412 by 915 on 6-5, probe 2.0 m, 5 cm
   at 06:00 and 14:00, and 1.1 m, 50 cm at 15:00. Scroll to the foot of the page, and move the aim up
   to 40 cm. The buttons drop 38 px. At the top of the page they stay put.
