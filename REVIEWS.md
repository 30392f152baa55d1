# Reviews

## 2027-01-08, of f28d2f6

I found no wrong figure. There are four bugs in the page's layout, and the first can change the plan.

### What I tried

All of it was on the built page in Chromium. "Phone" is its touch emulation at 390 × 844.

- 300 generated plans, up to 8 locks and 20 boats and out to every limit, against a model of my own
  that finds its advice by search. The advice, its 1,630 marks, both mornings' tables and accounts,
  and 121 best swaps all agreed. Going by the marks alone floated every boat that the weirs allow.
- Odd drafts, measurements and names, adding and removing locks, Play through two holds, a top-up's
  working, double clicks, undo, two tabs, going back to the sample and undoing that, full storage,
  a saved plan cut short, a killed browser, and widths from 390 to 1920 px.
- On the largest plan, a change took 0.05 s and the best swap 1.3 s.

### Bugs, worst first

**1. On a phone, tapping a boat's direction and tapping again turns a different boat.**

- Input: open the sample with the page at its top. Tap Wren's "down", wait a second, and tap the
  same spot to put it back.
- Right: Wren goes down again, and "Old Collier will ground" is back. A control that's tapped twice
  shouldn't change another boat. On a wide screen the rows keep still.
- Seen: the rows move after the first tap, and the second turns Old Collier. Wren is left going up
  and Old Collier down, that plan is saved, and the verdict is **"Every boat floats"**. Doing the
  same to Marigold or Perseverance also turns Old Collier. The rows move by up to 138 px, and
  Old Collier's draft field slides 122 px down while 1.26 is typed in it. With the verdict scrolled
  out of sight, Marigold's two taps worked. Undo takes the changes back, if they're noticed.

**2. On a shallow flight, the sentence about the dashes covers a grounding, which then won't unfold.**

- Input: four empty 20 × 2.0 m locks that fall 1.00, 0.50, 0.50 and 1.00. Three 40 × 10.0 m pounds,
  1.50, 1.20 and 1.20 deep at the weir, each 0.30 below it at dawn. The allowance is 0.10, and
  Old Collier, with a draft of 1.20, goes up. In a window 900 or 1280 px wide, click the middle of
  the 1.15 in the side view's "grounds at 1.15".
- Right: its working opens, since any figure unfolds (SPEC.md), and the sentence covers no label.
- Seen: nothing opens at either width. At 900 px the sentence is also printed across the red flag.

**3. On a phone, a long name hides nearly all of the table.**

- Input: in the sample, name both Wren and Tansy "SPIRIT OF THE WATERWAYS", as for a boat that makes
  two trips. Scroll the table sideways.
- Right: a pound's column can be read, since the page allows names of 24 letters, and repeats.
- Seen: the pinned names leave about 60 px for the figures, which is too little for a pound's
  heading, or for "0.78 → 0.97" or "aground by 0.37".

**4. Turning a phone upright loses the boat from the side view.**

- Input: open the sample at 844 × 390, and turn to 390 × 844.
- Right: the picture shows Old Collier aground, as when it's opened upright. README.md says that on
  a narrow screen it scrolls to follow the boat.
- Seen: the caption says "It's aground", but the boat is over 200 px off the right of the screen.

### Known gaps that could hurt, for the owner to decide

- **A mark can let in many times the amount beside it.** Take two empty 20 × 2.0 m locks that fall
  3.90 and 4.00, and a 1,500 × 10.0 m pound, 1.50 deep and 0.30 below its weir. Ada, of 1.10, goes
  down. The advice is "4.00 m³ to Short Pound (stop at 1.21 m)". Stopping there runs 150 m³, and the
  heading and the account count 4. This bears on README.md's open question.
- **"Every boat floats" can be wrong because falls are taken as built.** On the three-lock flight in
  README.md's "The model", a boat of 0.90 going up needs 1.00, is told 1.03, and is given no water.
  README.md says that it would have 0.98. The page's only caution is folded away below the table.
- **A killed browser loses its last saves, and says nothing.** I saved a fall of 3.10, removed Wren,
  and killed Chromium a second later. It reopened with the old fall and with Wren. After 8 s both
  changes were kept.
- **Two boats' advice can look alike.** "Old Collier", and the same with a doubled space, get no
  numbers, so only that space tells their "Just before" lines apart.
- **On a phone's layout, Tab doesn't follow the screen.** From "Add boat" it jumps to the account at
  the foot of the page, and the verdict comes after that.
