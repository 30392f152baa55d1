# Water Down the Flight

This is a calculator for a canal's lock keeper. A **flight** is a run of locks down a hill, from the
summit to the river. A **pound** is the water between two locks. Each pound has a **weir**, over
which any water above a set depth spills into the next pound down.

A deep lock can take more from the short pound above it than its neighbor puts back, and leave a
boat aground. You type the morning's boats, and the page says which pound will ground one, and how
much water to run down from the summit to float it.

## Try it

It's a web page with no server, written in Stet. Stet's pages are experimental, and this one has
only been tried in Chromium. Run this, and open http://127.0.0.1:8080.

    stet run --watch

1. **Read the verdict.** The page opens on a sample of five locks and six boats, and says this.

   > **Old Collier will ground**
   >
   > It’s 0.37 m short in Smithy Pound and 0.42 m short in Kiln Pound.
   >
   > **Run down 427.03 m³**
   >
   > Just before Old Collier: 229.24 m³ to Smithy Pound (stop at 1.43 m) and 197.79 m³ to Kiln Pound
   > (stop at 1.47 m).

2. **Unfold a figure.** Old Collier needs 1.15 m, and the table gives it 0.78 in Smithy Pound.
   Choose that 0.78, and its working opens.

       Depth in Smithy Pound                   495.26 m³ ÷ 630.0 m² = 0.78 m
       Water left in Smithy Pound              669.50 m³ − 174.24 m³ = 495.26 m³
       To fill Deep Lock, which stood empty    174.24 m³ − 0.00 m³ = 174.24 m³
       A lockful at Deep Lock                  22 m × 2.2 m × 3.60 m = 174.24 m³

3. **Press "Try the best swap".** Marigold and Tansy change places. Old Collier now floats in Smithy
   Pound, where the table has 1.18 above "was 0.78". It's only 0.10 m short in Kiln Pound, so the
   water to run down falls to 44.38 m³, and the morning draws 614.97 m³ less from the summit.

For your own morning, press **Edit the flight** and give its measurements. Then type the boats in
order, each with its direction and its draft, which is how deep it sits in the water.

## What's proved, and what's only tested

These two commands run the proofs and the tests. Some of the tests need Chromium.

    stet prove --thorough
    stet test --thorough --scripts

The proofs cover every plan that the page takes. They're about the figures that
[the model](#the-model) gives when a calculation finishes, and not about a real canal or the screen.

### Proved

- **Water is always accounted for.** What the flight held, plus what entered, equals what it holds,
  plus what left. That's so after every movement of water, and for each passage and the morning.
  Each pound and chamber has the right amount, which is never below nothing or more than it holds.
- **The working gives exactly the answer.** Each sum is right, each number in it is the answer of an
  earlier line, and each figure unfolds to a line with that very answer.
- **A boat is aground in just the pounds that are too shallow for it,** and its depths and
  shortfalls are right. It starts from the levels at dawn or those that the last boat left, goes
  through every lock and pound in order, and waits in the right lock for each top-up.
- **Each run and top-up floats the boat in its pound, and a liter less wouldn't.** Each is given
  [when it should be](#runs-and-top-ups), and none overflows its pound's weir as it's let in. The
  advice has every one, with top-ups in the order that they're met, and the total is their sum.
- **Running water down makes no new trouble.** Where a boat would have floated unaided, it still
  floats, and needs no water. Top-ups leave no pound or lock with less at the end of a passage.
- **Every run and top-up has the right [gauge mark](#gauge-marks).** Stopping a run there floats the
  boat, and a centimeter lower wouldn't, if all the other water is given to the liter.
- **With the advice taken, a boat grounds just where it's [beyond help](#beyond-help).**
- **[The short verdict](#the-verdict) leaves out just the boats that it should,** going by the list
  of groundings and the weirs that were typed.
- **Each piece of advice points to one trip and one pound.** No two boats, pounds or locks get
  exactly the same name and number, and each amount goes with its own.
- **The old order's figures are its own.** All of this holds for them too, and the difference in
  water drawn is right. A pound's old figures are given just when its least depth, the depth left
  behind, its run or its top-up has changed.
- **No single swap costs less than the best swap,** and none is made unless it beats this order.
- **The sample is restored only once a question has been agreed to.**

### Only tested

- **The model is written down correctly, and no calculation stops with an error.** Tests compare
  whole mornings with a second, plain model. Their generated plans reach every limit, and include
  pounds that are dry at dawn.
- **The screen has the right figures, places and words.** The table, the verdict and both orders'
  costs are compared with the plain model on 40 generated plans. The account, the captions, the
  picture and the layout are tested by example, and the rows keep still on five sizes of screen.
- **The account's totals are right:** in, out, at the top and bottom locks, and over each weir. The
  proof fixes only the difference between what entered and what left.
- **The working has the right signs, units and labels,** and goes back to what was typed or to an
  empty chamber. Tests do its sums again from their text, and check that none is from an older plan.
- **Going by the gauge marks alone,** all morning, floats every boat that the weirs allow.
- **The verdict picks out the right groundings and warnings,** shows each boat whole, and says
  "Every boat floats" or offers "Show all" when it should.
- **The right names get numbers,** and a pound or a lock keeps the name that was typed for it.
- **A comparison is of the right two orders.** It pairs each boat with itself, and counts groundings
  and top-ups correctly. Each try for the best swap swaps the right boats, and counts the right
  costs.
- **What's saved is what was typed, and it's kept.** Tests try commas, slips, the undo keys, Escape,
  reloads and another tab's saves. A draft's field has the draft in use, or the page says which is.
- **The question about the sample says the right thing,** and no other button replaces the flight at
  one press.

## The rules

### The model

- A plan has 2 to 8 locks, and up to 20 boats.
- A pound is a box. The summit and the river never change, and nothing leaks.
- A lockful is length × width × fall, with the fall as built, whatever the pounds' levels.
- Water is counted in whole liters. A depth is rounded down to the centimeter, and nothing else is
  rounded but a gauge mark.
- Boats take the whole flight one at a time, and leave each lock as it is.
- A boat needs its draft plus an allowance, which starts at 10 cm. With less it counts as aground,
  and is hauled through so that the rest of the morning can be seen.
- A pound's least depth counts only while the boat is in it, and not while it waits in a lock.

### Runs and top-ups

Each is the least water that floats one boat in one pound, so some other scheme might use less in
all. No pound gets both for one boat.

A **run** goes in just before the boat sets off, since water that's run at dawn could be lost over a
weir or used by earlier boats.

A **top-up** goes in while the boat waits in a lock. A pound that can float the boat gets one just
when no run would do, with the locks as the boat finds them. Going up, the boat rises in the lock
below the pound, and waits there. Going down, it drops in the lock above, and waits while the lock
below is filled, so it finds that one full. The top-up then comes straight from the summit. If the
lock below drank the pound dry and still isn't full, the amount includes what finishes filling it.
Pounds further on and later boats count on the water, and so do the totals for water run down and
water in at the top.

### Gauge marks

A gauge mark, as in "(stop at 1.43 m)", is the reading on a pound's board at which to shut the
paddles. It's the lowest whole centimeter at which all the advised water is in, and is never above
the weir. A run's is for its pound before the boat sets off. A top-up's is for its pound with the
lock below full, and so is just the depth that the boat needs. Warnings and the total have no mark.

### Beyond help

A boat is beyond help in a pound if, and only if, the depth at its weir is less than the boat needs,
so no order changes that. The verdict warns of it, with the weir's depth, and that pound gets no
water for the boat. The boat still goes, and is still given water for its other pounds. Later boats'
figures count on its passage.

### The verdict

The advice goes boat by boat, with each boat's runs and then its top-ups in the order that it meets
them. Warnings come last. At first the verdict is short. It has the first three boats that ground
and every boat that's beyond help, each whole and in order. **Show all** is offered only when that
leaves a boat out.

### The table, Play and the working

The table has the least depth that each boat meets in each pound, either as things stand or with the
advised water run down. **Play** follows the same morning lock by lock, and a top-up is a step of
its own. Changing between the two mornings keeps the boat where it is.

Any underlined figure unfolds, and so does any figure in its working, as far as a chamber's size,
its fall, and whether the lock stood full or empty. Closing the working gives the focus back to the
figure, even if it has since changed, or to **Play** if it has left the page.

### Swaps

You can swap two boats by their ⇅ buttons, or drag one. Each figure in the table that changed then
has the old order's beside it, on a line that begins with "was" or "had", and that unfolds too.

The best swap has the fewest top-ups, then the least water run down, and then draws the least from
the summit. It's the best single swap, which may not give the best order.

### Shared names

Names are shared if they match apart from capitals and spaces at the ends. The verdict and the table
give boats that share one their places in the present order, as in "Heron (no. 3)", and give pounds
or locks their places from the top. The only other name that gets a number is one that could pass
for a numbered one, such as "Heron (no. 3)" typed while another Heron is third. The saved name never
gets one, and nor do those in the side view, the captions, the account and the working.

### Typing

A comma will do for the point in a draft, a width, a fall, a depth and the allowance. A length is in
whole meters, so there a comma is only for thousands: `1,500` is 1500, and `22,5` is refused.

The editor's fields keep every key that's typed, so `1.5m` is refused too. The up and down arrows
step a measurement. What's wrong with a field is said once, under its row, and no lock can be added
or removed until it's mended.

While a listed boat's draft can't be taken, the figures are for the draft that it had before the
entry began. After a short pause the field is outlined, and a note gives the rule for drafts and
that draft. Both go as soon as the draft is good. Enter, or leaving the field, puts the old draft
back and says why.

### Saving and undoing

The plan is kept in the browser, and a boat's name and draft are saved as they're typed. The browser
asks before you leave a changed flight or a next boat unsaved. If the saved plan can't be read, the
page says so and shows the sample.

A tab that finds it has missed another's change shows that, and turns down its own. If the flight
changes while its editor is open, the editor says so, and only replaces it when told to.

Undo takes back up to 200 changes since the page was opened, unless another tab has changed the plan
meanwhile. In a listed boat's name or draft, Ctrl+Z and Ctrl+Shift+Z do just what Undo and Redo do,
and the browser's other ways to undo typing do nothing. In any other field that takes typing, they
only undo or redo typing in that field, and only as far back as the last typing elsewhere.

**Back to the sample** asks before it replaces your flight and boats. The focus starts on keeping
them, Escape declines, and Undo takes the replacement back.

In the editor, Escape asks whether to discard any change, even an invalid one. A second Escape
declines, and leaves every field as it was. With nothing changed, Escape closes the editor at once.
Cancel discards without asking.

### The layout

Turning a boat, or typing in its row, moves no boat's row on the screen. So on a phone, which means
any screen with one column, the verdict comes straight after the boats, and the account comes last.
The page always scrolls far enough to bring the last row to the top, even if that leaves a blank.
Wherever the side view has to scroll, the sentence about its dashes stays put, on a line below it.

## Known limits

The owner has chosen to leave these.

- **Depths in a badly drained pound can err either way,** because falls are taken as built. If falls
  followed the levels, Old Collier would have 0.97 m in Kiln Pound, and not 0.73. "Every boat
  floats" can be wrong too. Take empty 22 × 4.4 m locks that fall 2, 1 and 3 m, with full 40 × 9 m
  pounds, the upper 1.30 m deep. A boat of 0.90 going up needs 1.00 m, is told 1.03 there, and would
  have 0.98.
- **Stopping at a gauge mark lets in up to a centimeter of water that no other figure counts.** In a
  1,500 × 10 m pound, advice to run 4 m³ can let in 150.
- **A browser that's killed can lose its last minute of saves,** and the page doesn't say so. Two
  tabs that save within a few milliseconds can also lose one save.
- **Two boats' advice can look alike** if their names differ only by a doubled space, since such
  names get no numbers.
- **On a flight with small falls, the sentence about the dashes can cover a grounding** in the side
  view, which then won't unfold. Falls of 1, 0.5, 0.5 and 1 m can do it, in a window 900 px wide.
- **The side view can draw a rising boat as sinking,** at a shallow lock below a low pound, such as
  a fall of 0.80 m below a pound that's 0.50 m under its weir. The figures are right.
- **On a phone, a long name can hide nearly all of the table,** because the names stay put as it
  scrolls. Two boats called "SPIRIT OF THE WATERWAYS" leave about 60 px for the figures.
- **Turning a phone upright can leave the boat out of sight,** since the side view only scrolls when
  the boat moves.
- **On a phone, Tab doesn't follow the screen.** It goes from "Add boat" to the account at the foot
  of the page, and then back up to the verdict.

## The code

The code is in site/src. There, desk, playback and unfolding hold the page's state, and keys says
what the undo keys do where. The page's parts are in views/, and the side view's SVG is in drawing/.

The calculation and its claims are in rules/, which has no vars or views.

- What the keeper types is in flight, boats and plan. Each measurement's limits are beside its type.
- To follow the calculation, read sheet, vessels, water, passage, remedy, gauge, turn, morning and
  forecast, in that order.
- What the verdict and the table say is picked out by labels, findings, advice, summary and
  crossings.
- Five files never run. The claims' words are defined in levels and course, which names the stages
  of a passage, and there are lemmas in feeding, weirs and no_harm.

The proof that each figure unfolds to its own answer names the fields that hold figures, in each
type's `is_on`, so a new field has to be added there.

Each file's tests are beside it. They share the plans in rules/fixtures.tests, and find things on
the page through page_helpers.tests. The plain model is rules/plain.tests, and wording.tests puts it
into words. Keep those two, and the spec functions, separate from the code that they check.

The page uses Stet's look, data table, sortable list, undo history, dialog, toasts, tooltips,
floating panel, shortcuts and icons. These parts might have fitted, and were left:

- The working doesn't use tree_view. A depth's history runs dozens of sums deep, and each needs
  columns and an answer line, so they're cards in a row.
- The side view doesn't use zoomable. Its labels are buttons that have to stay readable, so on a
  narrow screen it scrolls to follow the boat.
- The old order doesn't use diff_view, which compares text and not figures in cells.
- The two mornings don't use tabs. That choice changes the picture, the table and the account, which
  aren't one panel.
- The editor doesn't use data_table's grid. Locks and pounds alternate, and have different fields.
