# Reviews

## 2027-01-09, of "Give the chain by its marks" and all before it

One bug, on touch screens. No verdict or figure was wrong for the plan that the page held.

### What was tried

All of it was on the released page, in Chromium.

- 900 drawn plans, a quarter of them at the ends of the ranges, against a separate model of
  README.md's rules that measures the coast again. The lists, their order, 4,320 cards, the nearest
  miss, the agreement, the counts, and one cove's Hour by hour in each plan all matched.
- Odd figures in the fields, 33 typed forecasts, odd names, damaged links and full storage.
- Two tabs, double presses, Back, a link or a sample while a field is half typed, Undo, 23 replaced
  plans, changing the stay while the night plays, and the tide's thumbs pushed together.
- A phone's screen, with emulated touch. No real phone or other browser was tried.

### Bugs

**1. Scrolling on a phone changes the tide, the margin or the wave limit.**

- **Input:** the example plan at 390 × 800, with touch. Put a finger on the Tide slider's track, about
  two fifths of the way along, and swipe straight down to scroll back toward the list.
- **Right answer:** the page scrolls, and the plan stays as it was. The sliders fill the screen's
  width, and the settings are below the list, so this is an ordinary way to get from one to the other.
- **What it did:** the page scrolled, and low water went from 0.50 m to 2.00 m. Heron Creek came first
  under "Good all night", though the crew's tide leaves it 1.10 m of water for a 1.70 m draft. The
  change is saved. There's no notice or Undo, and nothing in Earlier plans.
- The same swipe took the margin from 20% to 0% (seven coves in place of four), the wave limit from
  35 to 85 cm, and high water from 16:30 to 22:10. A slider on an empty page does it in Chromium too.
  The touches were sent by DevTools' `Input.dispatchTouchEvent`, with no sideways movement.

### For the owner to decide

These follow README.md, but could hurt a crew. Each starts from the example plan.

1. **A card doesn't warn that the next mark is unsafe.** This is README.md's open question. With a
   14 m boat and `18 W 10`, Smuggler's Hole says just "Let out 27 m of chain". A crew who go on to the
   30 m mark swing 1.4 m into the shallows. It reads just like a card whose chain merely ends short of
   a mark. It came up on 12 of the 4,320 cards.
2. **The margin keeps no distance from the shore.** Set a 13 m boat, low water of 3.00 m, a 60 cm wave
   limit and a 40% margin. Smuggler's Hole is "Good all night" on 55 m, with the stern passing 30 cm
   from the coastline, and only if the anchor is dropped on the very spot. Going up to the mark uses
   3 m of the room that the least chain left. Should the swing have a clearance, as the keel does?
3. **The three limits that you've settled still hold.** E 50 kn at 08:00 leaves Lantern Bay, which is
   open to the east, listed for a boat that leaves at 08:00. Nothing judges the way out. If two friends
   vote at once and swap links, each one's votes replace the other's, and so does their draft, with
   only "This is the plan from the link" to say so.

## 2027-01-09, a second look at the same code

Two more bugs. The first lists a cove where the boat would be aground on the figures that are showing.
The swipe above hasn't been mended, and the owner's three points above still stand.

### What was tried

All of it was on the released page, in Chromium. Touch and high contrast were emulated, with no real
phone or on-screen keyboard.

- A figure that's been typed but not yet left, followed by each kind of control, by mouse and by touch.
- At anchor, for every cove and hour of 150 drawn plans, which is 18,264 views. Its sentences, ticks,
  circles and keel figure agreed with each other, and with the cards, the strips and the rejections.
- Entry by the keyboard alone, decimal commas, the wheel over a field, and a name in an input method.
- Blocked storage, a frozen tab, coming Back to a page after another tab's changes, a link with a
  query or `index.html` in it, Copy link over plain HTTP, and opening the page a week later.
- Dark mode, high contrast, printing, a phone on its side, and the chart's names on a phone.
- The largest allowances with all twelve coves listed. A key took about 20 ms, or 100 ms with the
  processor slowed six times.
- The routes, against the shortest by sea that keep about 30 m off the coast. None crosses land or is
  understated, and the most that one is longer by is 0.3 nm.

### Bugs

**1. On a touch screen, the list ignores a typed draft while it follows the sliders.**

- **Input:** the example plan at 390 × 800, with touch. Tap Boat and crew, tap Draft and type `2.9`,
  without pressing Enter. Drag low water down to 0.00 m, and scroll to the list.
- **Right answer:** no cove passes, or else the page says that the draft isn't counted yet. Lantern Bay
  has 2.80 m at the night's lowest, so the boat would be aground.
- **What it did:** Draft reads 2.9 and Tide reads "0.00 m to 3.80 m", under "4 of 12 coves will do".
  Lantern Bay is "Good all night". The new tide is judged and saved, but with the old 1.70 m draft.
  The margin's slider does the same, and changes the count, so the list looks up to date. Only the
  field's focus ring shows that anything is unfinished.
- The wind goes the same way. Type `40` in the knots at 22:00, and scroll down. One screen shows the 40
  above Kettle Pool's "Worst at 01:00: 9 cm waves in W 24 kn" and "Let out 50 m of chain". With 40 kn,
  no cove passes.
- It lasts until Enter, or a tap on something else, such as a button or the chart. A reload before
  then loses the figure, with no notice. With a mouse the list waits too, but pressing a slider does
  bring the figure in.

**2. In high contrast, every strip is blank.** This is a small one.

- **Input:** the example plan with `forced-colors: active`, as under Windows' contrast themes.
- **Right answer:** each listed cove has its strip of waves, as SPEC.md and README.md say.
- **What it did:** each card has a row of hours under an empty space. The timeline's wind bars and
  three of the chart's four keys are gone too. The caption still gives the worst hour. Printing
  without backgrounds blanks the strips as well.

### For the owner to decide

1. **An old night's agreement is shown as tonight's.** Have all four vote for Lantern Bay, and open the
   page with the clock a week on. It says "Agreed: Lantern Bay. Anchor at 18:00 on 50 m of chain", on
   last week's wind and tide, with no date. The votes outlast new forecasts too. Type `18 E 20`, and
   they're hidden with the rejected cove, where they can't be taken back. Type `18 W 10`, and it's
   agreed again, on 30 m, though nobody has voted. Start over clears them, but resets the boat too.
   Should a plan show its age, or should there be a way to begin a new night with the same boat?
2. **Two rejected coves' names sit beside another cove's green tick.** On the example's chart at 390 px,
   "Smuggler's Hole" runs from its own marker to within 4 px of Lantern Bay's tick, and reads as if it
   had passed. "Seal Haven" is nearer to Kettle Pool's marker than to its own, on a desktop too.
3. **Earlier plans can all read alike.** A line gives only the draft, the margin, the strongest wind
   and the number of votes. Plans that differ in the chain, the tide, the stay or the allowances
   differ there only by when they were replaced.
