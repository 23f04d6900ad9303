# Reviews

Nothing below is still open. The five bugs and the question on "Remove" are dealt with, and
README.md gives the other questions as limits.

## 2027-01-09, of commit 852f364

I found two bugs. Each changes a figure that she gave, and can leave her with too short a mast.

**What I tried.** All of it was on the built page in Chromium, with a mouse, keys and emulated touch.

- 600 random roofs, with random answers and outages, against a separate model. They took in the
  plan's edges, a relay's 25 m, and roofs in line with two relays. The recommended relay, and the
  mast, aim, standby and warnings of marked things on all 1,472 sheets, agreed with it.
- Odd figures in the form, typing and then sliding, and double presses of the guide's buttons at
  four screen sizes. Zooming and panning, two tabs, full storage, a save cut short, 1,005 changes
  and then Undo, 200 long stretches, and A4 printouts of one and three pages.

### Bugs, worst first

**1. Moving the low end of the height slider throws away the tallest estimate that she typed.**

- *Input:* On a fresh page on a phone, press "This is my roof" and "Add trees". Type 40 in
  "Distance", and 12 in place of the 8 in the second height field. The form says "a 6 m mast".
  Without leaving that field, drag the slider's low thumb from 5 to 3. Save, and finish the questions.
- *Right answer:* Trees 3–12 m tall, and a 6 m mast. She changed only the shortest estimate, and
  SPEC.md says that the link clears the tallest one stated. The same drag with a mouse gives that.
- *What it did:* The 12 went back to 8, with no message. The sheet says "Yes! Join through Dipòsit",
  with trees "3–8 m tall" and a **1.5 m mast**.
- *Also with a mouse:* after typing the 12, click the track to the left of the low thumb.
- *Also with keys:* type 6.5 and 12, leaving each with Tab. The form asks her to round up. Press the
  right arrow twice on the low thumb, and the heights are 7 and 8.

**2. On a phone, a double tap on "Change roof" makes the roof 22 m high.**

- *Input:* At 390 × 844, take Can Pujol, add trees at 40 m, 5–12 m tall, and finish the questions,
  for a 6 m mast. With "Change roof" in the middle of the screen, tap it twice, about 0.2 s apart.
  Then press "This is my roof".
- *Right answer:* The roof is still 7 m high, and the mast 6 m. She gave no new height, and the
  page ignores the second half of a double click on "No trees" and "Remove".
- *What it did:* It saved a height of 22 m, and the sheet says **"No mast"**. The new height is on
  show, but nothing says that it changed. Undo takes it back, until a reload.
- It depends on the screen and the scroll. It also happened at 375 × 667, 430 × 932 and 768 × 1024
  (21.5 to 23.5 m), but not at 360 × 740 or 412 × 915, nor with the button scrolled to the top.

### For the owner to decide

I saw each of these. They follow the rules as written, but could hurt a user. A roof is given in
meters east and south, and is 7 m high unless it's one of the four houses.

1. **Should a link be warned of another relay's building?** From (2180, 1297), answer "No" to
   everything toward Dipòsit and Ajuntament. The sheet says "If Dipòsit goes down: join through
   Ajuntament, with no mast", with no warning. That line passes 0.4 m from the middle of Dipòsit's
   18 m water tower, 3 m above the ground. Cal Forner's line to Molí goes through the town hall
   likewise. Relays are on the plan, but are never suggested.
2. **Should taking a suggestion as it stands count as correcting it?** At Cal Forner, save the old
   town unchanged toward Ajuntament, and finish, for a 4.5 m mast. Then pick it toward Dipòsit, and
   make it 8–20 m. The page goes back to "Yes! Join through Ajuntament", 4.5 m, with no warning. At
   her own 20 m, that line would take 14 sections.
3. **Should "Remove" on another line say how much it removes?** At Cal Forner, add trees from 1 to
   50 m, 10–12 m tall, toward Ajuntament, and finish, for a 6 m mast. Ermita lists them as "Trees at
   1 m", stated toward Ajuntament. Removing that row removes all 50 m, and Ajuntament's finished
   sheet becomes "No mast".
4. **Should something marked be suggested if it's in the cigar, but beside the sight line?** From
   (1750, 1180), the line to Dipòsit misses the 14–20 m Pujol pines by 0.5 m, where it's 10 m up and
   the cigar's radius is 2 m. They're never suggested, and the sheet says "No mast" with no warning.
   From 1 m further south, it warns of them.
5. **Should a roof that's inside a marked wood be warned of it?** (1928, 1310) is in the Pujol
   pines, but its line to Dipòsit leaves them within the 10 m yard. It gets "No mast", and no warning.
6. **Should a stray click on the plan clear her answers?** After "Change roof", a double click, as
   if to zoom, moves the roof and clears them. The page does say that moving clears them, and Undo
   brings them back, until a reload or a change in another tab.

Two smaller ones: a save that's cut short starts afresh with no message. And on a steep 25 m link,
"Only just clear" can be inside the true zone, by README.md's own figure of 20 cm.

## 2027-01-09, second review, of commit 771ce16

I found three bugs. The first two change a figure that she gave, and can leave her with too short a
mast. The code is the same as at the review above, so its two bugs are still open.

**What I tried.** I looked where that review didn't, on the built page in Chromium, in English.
Touch was emulated, and not tried on a real phone.

- Scrolling by touch and by the wheel, pinching, phones held sideways, decimal commas and other
  local ways to write a figure, and Undo while looking at a second relay.
- These held: Back to a page that another tab had changed, a frozen tab, storage cleared from another
  tab, sorting the relays, and printing from dark mode, on A5 and in landscape.
- 3,000 random presses and entries, with figures at their limits, gave no panic. Undo then retraced
  each of the 25 sessions exactly, back to its first change.

### Bugs, worst first

**1. On a phone, a swipe to scroll changes a figure if it happens to start on a slider.**

- *Input:* At 390 × 844, on a fresh page, press "This is my roof" and "Add trees". Type 40 in
  "Distance" and 12 in the second height field, for "a 6 m mast". "Save" is cut off by the foot of the
  screen, so swipe straight up, starting on the first slider's track, four fifths of the way across
  and far from its thumb. Save, and finish the questions.
- *Right answer:* Trees at 40 m, and a 6 m mast. She only scrolled, and SPEC.md says that the link
  clears every obstacle that she stated.
- *What it did:* The page scrolled, and the 40 became 296. The sheet says **"No mast"**, with "Trees
  at 296 m". It was the same at 360 × 740 and 412 × 915. The new figure is on show, but nothing says
  that it changed.
- *The other sliders do it too.* A swipe from the height slider turned 5–12 m into 5–8 m, and the
  mast into 1.5 m. One from "Other edge" turned the point into a stretch. On the very first screen,
  the roof's slider is at the foot, and "This is my roof" is below it. A swipe from there turned a
  7 m roof into a 21 m one.
- A bare slider in Chromium does the same. Unlike bug 2 above, this takes no double tap.

**2. "Other edge" takes a figure with a decimal comma as ten times as far.**

- *Input:* In a browser that's set to English, take Can Pujol and add trees. Type 250 in "Distance",
  `30,5` in "Other edge", as it's written in Catalonia, and 10 in the second height field. Save, and
  finish the questions.
- *Right answer:* It's refused, as `30,5` is in "Distance", `7,5` is in a height, and `8.5` is in
  this same field. With 30 or 31 there, the mast is 4.5 m.
- *What it did:* The comma vanished, and the field read 305, with no message. The sheet has "Trees
  from 250 to 305 m", and a **1.5 m mast**. I had no browser in Catalan or Spanish to try.

**3. A small one: "Change roof" in another tab drops a half-filled form, though the roof stays put.**

- *Input:* Take Can Pujol, press "Add trees", and type a distance. In a second tab, press "Change
  roof" and then "This is my roof", changing nothing.
- *Right answer:* The form is still there. README.md says that it outlasts a change in another tab
  "as long as the roof stays put and the form's relay can be used".
- *What it did:* The form and its figures were gone. two_tabs.tests expects that, so it may be
  README.md that's wrong.

### For the owner to decide

1. **Should Undo show what it took back?** At Can Pujol, finish Dipòsit, and press "Try Ajuntament as
   a standby". Save the almond trees, finish trees and ridges, and save the grain store. Undo leaves
   Ajuntament for Dipòsit's sheet. Three more presses leave that sheet's mast and standby as they
   were, while they take back both finished questions and the almond trees. There's no Redo.
2. **Should a swipe on the plan scroll, before the roof is placed?** On a phone held sideways
   (844 × 390, 667 × 375 or 915 × 412), the plan takes up most of the first screen, and swiping on it
   does nothing. "Where is your roof?" and its button are below. She can reach them only by a swipe
   that starts off the plan, as in the margin of under 20 px.
3. **Should a pinch to zoom move the roof?** After "Change roof", pinch with the first finger on the
   red house. Mine moved it 380 m, and cleared every answer. It's like question 6 above.
