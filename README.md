# Water Down the Flight

A lock keeper's calculator. On a flight of unequal locks, a deep lock can take more from the short
pound above it than its neighbor puts back. Type the morning's boats, and the page says which pound
will ground one and how much water to run down, either first or while the boat waits in a lock.

It's a web page with no server, written in Stet. Stet's pages are experimental, and this one has
only been tried in Chromium.

    stet run --watch                 # serves it on port 8080
    stet prove --thorough
    stet test --thorough --scripts   # some tests need Chromium

## Using it

- **Type the boats** in order, each with its direction and draft. The page opens on an invented
  flight, and **Edit the flight** takes your own. It allows 2 to 8 locks, and up to 20 boats.
- **Read the verdict,** whose advice goes boat by boat: the water to run just before it, and then
  each top-up in the order that it meets them. Each of those amounts has its gauge mark, as in
  "(stop at 1.43 m)". Warnings come last, and neither they nor the total have a mark. At first it
  has the first three boats that ground, and every boat that's beyond help, each whole and in order.
  **Show all** is offered only when that leaves a boat out.
- **Read the table** for the least depth that each boat meets in each pound, either as things stand
  or with the advised water run down. **Play** follows the same morning lock by lock, and a top-up
  is a step of its own. Changing between the two mornings keeps the boat where it is.
- **Choose any underlined figure** to unfold its arithmetic, and any figure in that to go further
  back, as far as a chamber's size, its fall, and whether the lock stood full or empty. Closing
  the working gives the focus back to that figure, even if it has since changed, or to **Play** if
  it has left the page.
- **Swap two boats** by their ⇅ buttons, drag one, or **Try the best swap**. Each figure in the
  table that changed then has the old order's beside it, and that unfolds too. Each of the old
  order's lines begins with "was" or "had".

Turning a boat, or typing in its row, moves no boat's row on the screen. So on a phone, which means
any screen with one column, the verdict comes straight after the boats, and the account comes last.
And the page always scrolls far enough to bring the last row to the top, even if that leaves a blank.
Wherever the side view has to scroll, the sentence about its dashes stays put, on a line below it.

Names may repeat. Where boats share one, the verdict and the table give each its place in the
present order, as in "Heron (no. 3)", and pounds or locks that share one get their places from the
top. Names are shared if they match apart from capitals and spaces at the ends. The only other name
that gets a number is one that could pass for a numbered one: "Heron (no. 3)", typed while another
boat, Heron, is third. The name that's typed and saved never gets one, and nor do those in the side
view, the captions, the account and the working.

While a listed boat's draft can't be taken, the figures are for the draft that it had before the
entry began. After a short pause the field is marked, and a note beside it gives the rule for drafts
and that draft. Both go as soon as the draft is good. Enter, or leaving the field, puts the old draft
back and says why.

The plan is kept in the browser, and a boat's name and draft are saved as they're typed. The browser
asks before you leave a changed flight or a next boat unsaved. If the saved plan can't be read, the
page says so and shows the sample. Undo takes back up to 200 changes since the page was opened,
unless another tab has changed the plan meanwhile.

In a listed boat's name or draft, Ctrl+Z and Ctrl+Shift+Z do just what Undo and Redo do, and the
browser's other ways to undo typing do nothing. In any other field that takes typing, they only take
back or redo typing in that field, and only as far back as the last typing elsewhere.

A comma will do for the point in a draft, a width, a fall, a depth and the allowance. A length is in
whole meters, so there a comma can only mark the thousands: `1,500` is 1500, and `22,5` is refused.
The editor's fields keep every key that's typed, so `1.5m` is refused too. The up and down arrows
step a measurement.

**Back to the sample** asks before it replaces your flight and boats. The focus starts on keeping
them, and Escape declines. Undo takes the replacement back. In the flight's editor, Escape asks
whether to discard any change, even an invalid one, and Escape at that question declines, which
leaves every field as it was. With nothing changed it closes the editor at once. Cancel discards
without asking.

A tab that finds it has missed another's change shows that, and turns down its own. If the flight
changes while its editor is open, the editor says so, and only replaces it when told to. The editor
won't add or remove a lock while a field is invalid. What's wrong with a field is said once, under
its row.

## The model

- A pound is a box, and its weir spills into the next one down. The summit and the river never
  change, and nothing leaks.
- A lockful is length × width × fall, with the fall as built, whatever the pounds' levels. So the
  depths in a badly drained pound are rough, and can err either way. With falls that followed the
  levels, the sample's Old Collier would have 0.97 m in Kiln Pound, and not 0.73. And take empty
  22 × 4.4 m locks that fall 2, 1 and 3 m, with full 40 × 9 m pounds, the upper 1.30 m deep. A boat
  going up is told 1.03 m there, and would have 0.98.
- Water is counted in whole liters. A depth is rounded down to the centimeter, a gauge mark is
  rounded up, and nothing else is rounded.
- A boat needs its draft plus an allowance, which starts at 10 cm. With less it counts as aground,
  and is hauled through so that the rest of the morning can be seen.
- Boats take the whole flight one at a time, and leave each lock as it is.
- "Beforehand" means just before the boat that needs the water sets off. Water that's run at dawn
  could be lost over a weir or used by earlier boats.
- Where no water that's run beforehand would float a boat, the pound gets a **top-up** instead, if
  its depth at the weir is at least what the boat needs. No pound gets both for one boat. Going up,
  the boat rises in the lock below the pound, and waits there. Going down, it drops in the lock
  above, and waits there while the lock below is filled, so it finds that one full.
- A top-up comes straight from the summit, after the lock below has taken its fill, and is the
  least water that floats the boat. If that lock drank the pound dry and still isn't full, the
  top-up finishes filling it, and the amount includes that. Pounds further on and later boats count
  on the water, and so do the totals for water run down and water in at the top.
- A **gauge mark** is the reading on a pound's board at which to shut the paddles: the lowest whole
  centimeter at which all the advised water is in. A run's is for its pound before the boat sets
  off. A top-up's is for its pound with the lock below full, and so is just the depth that the boat
  needs. No mark is above its pound's weir. The other figures don't count the extra water, up to a
  centimeter's worth, that stopping at a mark lets in.
- A pound's least depth counts only while the boat is in it, and not while it waits in a lock.
- A boat is beyond help only in a pound that's too shallow for it at the weir. The page says so,
  with the weir's depth, and gives that pound no water for it. The boat still goes, and is still
  given water for its other pounds. Later boats' figures count on its passage.
- The best swap has the fewest top-ups, then the least water run down, and then draws the least from
  the summit. No order changes where a boat is beyond help. It's the best single swap, which may not
  give the best order.

## Known limits

The owner has chosen to leave these. REVIEWS.md has an input for each.

- In a long pound, stopping at a gauge mark can let in many times the amount that's beside it.
- "Every boat floats" can be wrong in a badly drained pound, because falls are taken as built.
- A browser that's killed can lose its last minute of saves, and the page doesn't say so.
- Two boats' advice can look alike, if their names differ only by a doubled space.
- On a shallow flight, the sentence about the dashes can cover a grounding, which then won't unfold.
- At a shallow lock below a low pound, the side view can draw a rising boat as sinking.
- On a phone, a long name can hide nearly all of the table.
- Turning a phone upright can leave the boat out of sight in the side view.
- On a phone, Tab goes from "Add boat" to the account at the foot of the page, and then the verdict.

## The rules, and how they're checked

The proofs cover every plan that the page takes. Three limits apply to all of them:

- **They're about the model above, and not a real canal.** A depth that's proved right can still be
  more than the boat will find, because falls are taken as built. To catch a slip in how the model
  is written down, tests compare whole mornings with a second, plain model. Their generated plans
  reach every limit on a measurement, a draft and the numbers of locks and boats, and include pounds
  that are dry at dawn.
- **They're about the figures that are worked out, and not what's on the screen.** That the page
  shows the right ones, in the right places and words, is only tested.
- **They hold when a calculation finishes.** That none stops with an error is only tested.

**Water is always accounted for.** What the flight held, plus what entered at the top, equals what
it holds, plus what left by the bottom lock or over the last weir. That's proved after every
filling, emptying, run and top-up, and for the account of each passage and of the morning. So is the
amount in each pound and chamber, which is never less than nothing or more than it can hold. That
proves the difference between what entered and what left. Those two totals themselves, and the ones
for the top lock, the bottom lock and each weir, are only tested.

**The working gives exactly the answer.** The working that unfolds is the calculation itself. It's
proved that each sum in it is right, that each number in a sum is the answer of an earlier line, and
that each figure unfolds to a line with that very answer. The signs, units and labels are only
tested, and so is that the working goes all the way back to something typed, or to an empty chamber.

**Too little depth is marked at the pound where it fails.** It's proved that a boat goes through
every lock and pound in order, and waits in the right lock for each top-up. It starts from the
levels at dawn, or from those that the last boat left. The depth given for a pound is the least that
it had while the boat was in it, rounded down. The pound is marked if, and only if, that's less than
the draft plus the allowance, and the shortfall is the difference.

**The advised water floats the boat.** It's proved that each run and each top-up floats the boat in
its pound, that a liter less wouldn't, and that the total is the sum of those amounts. That's pound
by pound and boat by boat, so some other scheme might use less in all. None of the water overflows
its pound's weir as it's let in. A pound is topped up only if no run beforehand would float the
boat, with the locks as it finds them, and no pound gets both for one boat.

**A gauge mark is where to stop.** It's proved that every run and top-up has a mark, which is for
that very boat and pound, and is never above the pound's weir. Stopping a run at its mark floats the
boat in that pound, and a centimeter lower wouldn't. A top-up's mark is just the depth that the boat
needs, with the lock below full. Those proofs take all the other water as given to the liter. That
going by the marks alone, all morning, floats every boat that the weirs allow is only tested.

**Only a low weir is beyond help.** It's proved that, with the advice taken, a boat grounds in a
pound if, and only if, the depth at its weir is less than the draft plus the allowance. That pound
gets no water for that boat.

**Running water down makes no new trouble.** It's proved that where a boat would have floated with
no water run down, it still floats, and needs none, once the earlier boats have had theirs. Top-ups
never leave a pound or a lock with less water, at the end of a passage, than it would have had.

**The verdict leaves nothing out.** It's proved that its advice has every run and top-up, with a
boat's top-ups in the order that it meets them. Where each boat grounds, and where it's beyond help,
are proved as above, but picking those out for the verdict is only tested. That includes the choice
of "Every boat floats".

**The short verdict never hides a boat that's beyond help.** It's proved that it leaves a boat out
if, and only if, three come before it in the list of groundings and every weir is deep enough for
its draft and the allowance. That the page shows the other boats whole, and when it offers "Show
all", are only tested.

**Each piece of advice points to one trip and one pound.** It's proved that, whatever is typed, the
verdict never calls two boats by exactly the same name and number, nor two pounds or two locks, and
that each amount goes with its own. Two names can still look alike, as when one has a doubled space.
Which names get a number, and that a pound or a lock keeps the name typed for it, are only tested.

**The old order's figures are its own.** What's proved above of a morning's figures is proved of the
old order's too, and so is the subtraction that says how much more or less is drawn. A pound's old
figures are given just when its least depth, the depth left behind, the water run in or the top-up
has changed. That the right two orders are compared, that each boat is paired with itself, and the
counts of boats aground and of top-ups are only tested.

**No single swap beats the best swap.** It's proved that the search tries every pair of boats, and
gives the one with the lowest cost, or none if none beats the present order. That each try swaps
those two boats, and that its cost counts the right things, are only tested.

**Back to the sample waits for a yes.** It's proved that the sample is restored only once a question
has been agreed to. What the question says, and that no other button replaces the flight at one
press, are only tested.

**Keeping the plan is only tested.** Tests reload in the middle of entries, try each kind of change
against a save by another tab, and try each kind of change in the editor against Escape and a
reload. Two saves within a few milliseconds can still lose one.

**That what's saved is what was typed is only tested.** In Chromium, tests type each kind of
measurement with either point and with slips that are rubbed out, and read back what's saved. They
compare the undo keys with the buttons, and press them in the other kinds of field. After drawn keys,
a test checks that a draft's field has the draft that's in use, or that the page says which that is.

**How the screen is tested.** For 40 generated plans, whose names often repeat, a test makes a swap
if there are two boats, and compares the table, the verdict and both orders' costs with the plain
model. One test reads every line of generated mornings' working back from its text, and does the sum
again, and another does so from the screen for every figure on one page. After each event, the page
tests check that no working is left over from an older plan. The account, the captions, the picture
and the layout on a phone and a wide screen are tested by example. That the rows keep still is tested on
five sizes of screen, both at the top of the page and scrolled down.

## The code

In site/src, rules/ has the calculation and its claims, with no vars or views. Read sheet, vessels,
water, passage, remedy, gauge and morning in that order. Four files there never run: levels and
course define the claims' words, and feeding and no_harm have lemmas. desk, playback and unfolding
hold the page's state, views/ has its parts, and drawing/ has the side view's SVG.

The proof that each figure unfolds to its own answer names the fields that hold figures, in each
type's `is_on`, so a new field has to be added there.

It uses Stet's look, data table, sortable list, undo history, dialog, toasts, tooltips, floating
panel, shortcuts and icons. These parts might have fitted, and were left:

- tree_view, for the working. A depth's history runs dozens of sums deep, and each needs columns and
  an answer line, so they're cards in a row and not indented rows.
- zoomable, for the side view. Its labels are buttons that have to stay readable, so on a narrow
  screen it scrolls to follow the boat.
- diff_view, for the old order. It compares text, and these are figures beside their own cells.
- tabs, for the two mornings. That choice changes the picture, the table and the account, which
  aren't one panel.
- data_table's grid, for the flight's editor. Locks and pounds alternate, and have different fields.
