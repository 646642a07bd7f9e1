# Reviews

## 2027-01-09, of "Give the chain by its marks" and all before it

One bug, on touch screens. No verdict or figure was wrong for the plan that the page held.

### What was tried

All of it was on the released page, in Chromium.

- 900 drawn plans, a quarter of them at the ends of the ranges, against a separate model of
  README.md's rules that measures the coast again. The lists, their order, 4,320 cards, the nearest
  miss, the agreement, the counts, and one cove's Hour by hour in each plan all matched.
- Odd figures in the fields, 33 typed forecasts, odd names, damaged links and full storage.
- Two tabs, double presses, Back, a link or a sample while a field is half typed, Undo, 23 replaced
  plans, changing the stay while the night plays, and the tide's thumbs pushed together.
- A phone's screen, with emulated touch. No real phone or other browser was tried.

### Bugs

**1. Scrolling on a phone changes the tide, the margin or the wave limit.**

- **Input:** the example plan at 390 × 800, with touch. Put a finger on the Tide slider's track, about
  two fifths of the way along, and swipe straight down to scroll back toward the list.
- **Right answer:** the page scrolls, and the plan stays as it was. The sliders fill the screen's
  width, and the settings are below the list, so this is an ordinary way to get from one to the other.
- **What it did:** the page scrolled, and low water went from 0.50 m to 2.00 m. Heron Creek came first
  under "Good all night", though the crew's tide leaves it 1.10 m of water for a 1.70 m draft. The
  change is saved. There's no notice or Undo, and nothing in Earlier plans.
- The same swipe took the margin from 20% to 0% (seven coves in place of four), the wave limit from
  35 to 85 cm, and high water from 16:30 to 22:10. A slider on an empty page does it in Chromium too.
  The touches were sent by DevTools' `Input.dispatchTouchEvent`, with no sideways movement.

### For the owner to decide

These follow README.md, but could hurt a crew. Each starts from the example plan.

1. **A card doesn't warn that the next mark is unsafe.** This is README.md's open question. With a
   14 m boat and `18 W 10`, Smuggler's Hole says just "Let out 27 m of chain". A crew who go on to the
   30 m mark swing 1.4 m into the shallows. It reads just like a card whose chain merely ends short of
   a mark. It came up on 12 of the 4,320 cards.
2. **The margin keeps no distance from the shore.** Set a 13 m boat, low water of 3.00 m, a 60 cm wave
   limit and a 40% margin. Smuggler's Hole is "Good all night" on 55 m, with the stern passing 30 cm
   from the coastline, and only if the anchor is dropped on the very spot. Going up to the mark uses
   3 m of the room that the least chain left. Should the swing have a clearance, as the keel does?
3. **The three limits that you've settled still hold.** E 50 kn at 08:00 leaves Lantern Bay, which is
   open to the east, listed for a boat that leaves at 08:00. Nothing judges the way out. If two friends
   vote at once and swap links, each one's votes replace the other's, and so does their draft, with
   only "This is the plan from the link" to say so.
