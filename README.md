# Water Down the Flight

A lock keeper's calculator. On a flight of unequal locks, a deep lock can take more from the short
pound above it than its neighbor puts back. Type the morning's boats, and the page says which pound
will ground one and how much water to run down first.

It's a web page with no server, written in Stet. Stet's pages are experimental, and this one has
only been tried in Chromium.

    stet run --watch                 # serves it on port 8080
    stet prove --thorough
    stet test --thorough --scripts   # some tests need Chromium

## Using it

- **Type the boats** in order, each with its direction and draft. The page opens on an invented
  flight, and **Edit the flight** takes your own. It allows 2 to 8 locks, and up to 20 boats.
- **Read the table** for the least depth that each boat meets in each pound, either as things stand
  or with the advised water run down. **Play** follows the same morning lock by lock.
- **Choose any underlined figure** to unfold its arithmetic, and any figure in that to go further
  back, as far as a chamber's size, its fall, and whether the lock stood full or empty.
- **Swap two boats** by their ⇅ buttons, drag one, or **Try the best swap**. Each figure in the
  table that changed then has the old order's beside it, and that unfolds too.

The plan is kept in the browser. Undo takes back any change since the page was opened, unless
another tab has changed the plan meanwhile.

## The model

- A pound is a box, and its weir spills into the next one down. A lockful is length × width × fall,
  with the fall as built, whatever the pounds' levels. So figures for a badly drained pound are
  rough. The summit and the river never change, and nothing leaks.
- Water is counted in whole liters. Only a depth is ever rounded, and that's down to the centimeter.
- A boat needs its draft plus an allowance, which starts at 10 cm. With less it counts as aground,
  and is hauled through so that the rest of the morning can be seen.
- Boats take the whole flight one at a time, and leave each lock as it is.
- "Beforehand" means just before the boat that needs the water sets off. Water that's run at dawn
  could be lost over a weir or used by earlier boats. If a brim-full pound still wouldn't float a
  boat, the page says so, and runs none to that pound for it.
- The best swap leaves the fewest boats beyond help, then needs the least water run down, and then
  draws the least from the summit. It's the best single swap, which may not give the best order.

## The rules, and how they're checked

The proofs are about calculations that finish. That none of them panics is only tested.

**Water is always accounted for.** It's proved that after every filling, emptying and run, and in
the account of each passage and of the morning, what the flight held plus what entered at the top
equals what it holds plus what left by the bottom lock or over the last weir. No pound or chamber
holds less than nothing, or more than it can. That the water goes to the right pound, and each
weir's total, are tested against a separate, plain model on generated flights.

**The working gives exactly the answer.** All the arithmetic is done on one worksheet, and the
working that unfolds is that sheet. It's proved that each line's answer follows from its terms, and
that a new figure points to the line that made it. Printing is only tested: a test reads every line
of generated mornings back from its text, units included, and does the sum again. The lines' labels
are tested by example.

**Too little depth is marked at the pound where it fails.** It's proved that every pound is sounded
for every boat, and is marked if, and only if, it had less than the draft and the allowance at some
step while the boat was in it. A depth is never overstated. That the steps take a boat through each
lock and pound in order is only tested.

**These are only tested:** that the advised water floats the boat and a liter less wouldn't, the
comparison with the old order, the search for the best swap, and all that the page draws. Page tests
read back the table, the verdict, the account, the working, the captions and the picture's geometry.

## The code

In site/src, rules/ has the calculation and its claims, with no vars or views. Read sheet, vessels,
water, passage, remedy and morning in that order. desk, playback and unfolding hold the page's
state, views/ has its parts, and drawing/ has the side view's SVG.

It uses Stet's look, data table, sortable list, undo history, dialog, toasts, tooltips, shortcuts
and icons. These parts might have fitted, and were left:

- tree_view, for the working. A depth's history runs dozens of sums deep, and each needs columns and
  an answer line, so they're cards in a row and not indented rows.
- zoomable, for the side view. Its labels are buttons that have to stay readable, so on a narrow
  screen it scrolls to follow the boat.
- diff_view, for the old order. It compares text, and these are figures beside their own cells.
- tabs, for the two mornings. That choice changes the picture, the table and the account, which
  aren't one panel.
- data_table's grid, for the flight's editor. Locks and pounds alternate, and have different fields.
