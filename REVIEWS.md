# Reviews

## 2027-01-08, of f28d2f6

I found no wrong figure. There are four bugs in the page's layout, and the first can change the plan.

### What I tried

All of it was on the built page in Chromium. "Phone" is its touch emulation at 390 × 844.

- 300 generated plans, up to 8 locks and 20 boats and out to every limit, against a model of my own
  that finds its advice by search. The advice, its 1,630 marks, both mornings' tables and accounts,
  and 121 best swaps all agreed. Going by the marks alone floated every boat that the weirs allow.
- Odd drafts, measurements and names, adding and removing locks, Play through two holds, a top-up's
  working, double clicks, undo, two tabs, going back to the sample and undoing that, full storage,
  a saved plan cut short, a killed browser, and widths from 390 to 1920 px.
- On the largest plan, a change took 0.05 s and the best swap 1.3 s.

### Bugs, worst first

**1. On a phone, tapping a boat's direction and tapping again turns a different boat.**

- Input: open the sample with the page at its top. Tap Wren's "down", wait a second, and tap the
  same spot to put it back.
- Right: Wren goes down again, and "Old Collier will ground" is back. A control that's tapped twice
  shouldn't change another boat. On a wide screen the rows keep still.
- Seen: the rows move after the first tap, and the second turns Old Collier. Wren is left going up
  and Old Collier down, that plan is saved, and the verdict is **"Every boat floats"**. Doing the
  same to Marigold or Perseverance also turns Old Collier. The rows move by up to 138 px, and
  Old Collier's draft field slides 122 px down while 1.26 is typed in it. With the verdict scrolled
  out of sight, Marigold's two taps worked. Undo takes the changes back, if they're noticed.

**2. On a shallow flight, the sentence about the dashes covers a grounding, which then won't unfold.**

- Input: four empty 20 × 2.0 m locks that fall 1.00, 0.50, 0.50 and 1.00. Three 40 × 10.0 m pounds,
  1.50, 1.20 and 1.20 deep at the weir, each 0.30 below it at dawn. The allowance is 0.10, and
  Old Collier, with a draft of 1.20, goes up. In a window 900 or 1280 px wide, click the middle of
  the 1.15 in the side view's "grounds at 1.15".
- Right: its working opens, since any figure unfolds (SPEC.md), and the sentence covers no label.
- Seen: nothing opens at either width. At 900 px the sentence is also printed across the red flag.

**3. On a phone, a long name hides nearly all of the table.**

- Input: in the sample, name both Wren and Tansy "SPIRIT OF THE WATERWAYS", as for a boat that makes
  two trips. Scroll the table sideways.
- Right: a pound's column can be read, since the page allows names of 24 letters, and repeats.
- Seen: the pinned names leave about 60 px for the figures, which is too little for a pound's
  heading, or for "0.78 → 0.97" or "aground by 0.37".

**4. Turning a phone upright loses the boat from the side view.**

- Input: open the sample at 844 × 390, and turn to 390 × 844.
- Right: the picture shows Old Collier aground, as when it's opened upright. README.md says that on
  a narrow screen it scrolls to follow the boat.
- Seen: the caption says "It's aground", but the boat is over 200 px off the right of the screen.

### Known gaps that could hurt, for the owner to decide

- **A mark can let in many times the amount beside it.** Take two empty 20 × 2.0 m locks that fall
  3.90 and 4.00, and a 1,500 × 10.0 m pound, 1.50 deep and 0.30 below its weir. Ada, of 1.10, goes
  down. The advice is "4.00 m³ to Short Pound (stop at 1.21 m)". Stopping there runs 150 m³, and the
  heading and the account count 4. This bears on README.md's open question.
- **"Every boat floats" can be wrong because falls are taken as built.** On the three-lock flight in
  README.md's "The model", a boat of 0.90 going up needs 1.00, is told 1.03, and is given no water.
  README.md says that it would have 0.98. The page's only caution is folded away below the table.
- **A killed browser loses its last saves, and says nothing.** I saved a fall of 3.10, removed Wren,
  and killed Chromium a second later. It reopened with the old fall and with Wren. After 8 s both
  changes were kept.
- **Two boats' advice can look alike.** "Old Collier", and the same with a doubled space, get no
  numbers, so only that space tells their "Just before" lines apart.
- **On a phone's layout, Tab doesn't follow the screen.** From "Add boat" it jumps to the account at
  the foot of the page, and the verdict comes after that.

## 2027-01-08, a second look, of 5dc4ce2

I found no wrong sum. There are two more bugs, and the first saves a measurement that wasn't typed.
The code hasn't changed since the review above, so its bugs stand, and I didn't try them again.

### What I tried

All of it was on the built page in Chromium, set to English.

- Every step of Play, in both mornings of 60 generated plans. I carried out what the 7,380 captions
  say on a model of my own, and it agreed with their amounts, spills and groundings, the side view's
  depths, and the account's totals for the top lock, the bottom lock and each weir.
- About 4,800 random clicks and entries, many during Play or with the working open. Nothing panicked,
  and an open working always gave its own figure. In 321 of 322 checks the page matched a fresh one
  with the saved plan. In the other, a best swap finished in the middle of my check.
- Commas, pasting and odd numbers in the editor. Dragging by mouse and by keys, and during an entry.
  Ctrl+Z in fields and behind dialogs, Japanese input, Hebrew and Arabic names, blocked storage,
  coming back to the page after another tab's change, a working followed to its end, and dark mode
  at 320 px.

### Bugs, worst first

**1. Correct a digit after a decimal comma, and the editor saves ten times the measurement.**

- Input: take the flight of the ticket's case 2. Upper Lock and Lower Lock are 20 × 2.0 m and empty,
  and fall 1.00 and 4.00. Short Pound is 40 × 10.0 m, 1.50 deep and 0.30 below its weir. The allowance
  is 0.10, and Ada, of 0.90, goes down. In the editor, select Upper Lock's fall, type `0,5`, press
  Backspace, type `6`, and save.
- Right: either a fall of 0.60, which gives "Ada will ground" and "Run down 56.00 m³", or a refusal.
  `0,6` typed straight off is refused, with "You typed 0,6, which this field would take for 6."
  A draft may have a comma, so a keeper can well use one here.
- Seen: the field reads "06", a fall of 6.00 is saved with no message, and the verdict is
  **"Every boat floats"**. Likewise in the sample, `0,2`, Backspace, `1` for Kiln Pound's "Below it
  at dawn" saves 1.00. The advice is then 787.03 m³, where 0.10 gives 355.03.

**2. At a shallow lock, the side view has a rising boat sink, and water run uphill.**

- Input: two empty 20 × 2.0 m locks that fall 1.00 and 0.80, and a 40 × 10.0 m pound, 1.80 deep and
  0.50 below its weir. Ada, of 0.90, goes up. Press "Step on" three times.
- Right: the boat goes up, as the caption says: "Ada rises as Lower Lock takes 32.00 m³ from Short
  Pound." The pound is then 0.58 below its weir, and so still 0.22 m above the river.
- Seen: the boat moves down. The pound is drawn lower than the river, both before and after, and the
  full lock is drawn lower than the empty one was. The figures are right.

### Gaps that could hurt, for the owner to decide

- **A draft that's too deep stands beside "Every boat floats".** In the sample, give Old Collier
  0.60 and press Enter. Now type 1.70 there, and read the verdict without leaving the field. It's
  still for 0.60, and nothing marks the field or says so. `1.055`, `1.05m` and `105` do the same.
  The warning comes only on Enter or on leaving the field, and a reload brings back 0.60 unasked.
  Valid drafts need no Enter, so a keeper has no habit of pressing it.
- **Ctrl+Z in a field can leave a draft that nobody meant.** Type 1.26 for Old Collier, whose draft
  was 1.05, press Enter, and then Ctrl+Z. The browser takes back one key, and 1.20 is saved. The same
  happens if Ctrl+Z is pressed in the empty "Next boat" field. The Undo button gives 1.05.
- **The short verdict can hide that a boat is beyond help.** On the flight of bug 1, with its fall of
  1.00, send up three boats of 0.90 and then one of 1.50. The verdict has "4 boats will ground",
  "Run down 360.00 m³" and lines that add up to just that, so it reads as a full cure. Until
  "Show all 4 boats" is pressed, it doesn't say that the fourth will ground even so.
