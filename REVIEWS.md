# Reviews

## 2027-01-09, of commit 852f364

I found two bugs. Each changes a figure that she gave, and can leave her with too short a mast.

**What I tried.** All of it was on the built page in Chromium, with a mouse, keys and emulated touch.

- 600 random roofs, with random answers and outages, against a separate model. They took in the
  plan's edges, a relay's 25 m, and roofs in line with two relays. The recommended relay, and the
  mast, aim, standby and warnings of marked things on all 1,472 sheets, agreed with it.
- Odd figures in the form, typing and then sliding, and double presses of the guide's buttons at
  four screen sizes. Zooming and panning, two tabs, full storage, a save cut short, 1,005 changes
  and then Undo, 200 long stretches, and A4 printouts of one and three pages.

### Bugs, worst first

**1. Moving the low end of the height slider throws away the tallest estimate that she typed.**

- *Input:* On a fresh page on a phone, press "This is my roof" and "Add trees". Type 40 in
  "Distance", and 12 in place of the 8 in the second height field. The form says "a 6 m mast".
  Without leaving that field, drag the slider's low thumb from 5 to 3. Save, and finish the questions.
- *Right answer:* Trees 3–12 m tall, and a 6 m mast. She changed only the shortest estimate, and
  SPEC.md says that the link clears the tallest one stated. The same drag with a mouse gives that.
- *What it did:* The 12 went back to 8, with no message. The sheet says "Yes! Join through Dipòsit",
  with trees "3–8 m tall" and a **1.5 m mast**.
- *Also with a mouse:* after typing the 12, click the track to the left of the low thumb.
- *Also with keys:* type 6.5 and 12, leaving each with Tab. The form asks her to round up. Press the
  right arrow twice on the low thumb, and the heights are 7 and 8.

**2. On a phone, a double tap on "Change roof" makes the roof 22 m high.**

- *Input:* At 390 × 844, take Can Pujol, add trees at 40 m, 5–12 m tall, and finish the questions,
  for a 6 m mast. With "Change roof" in the middle of the screen, tap it twice, about 0.2 s apart.
  Then press "This is my roof".
- *Right answer:* The roof is still 7 m high, and the mast 6 m. She gave no new height, and the
  page ignores the second half of a double click on "No trees" and "Remove".
- *What it did:* It saved a height of 22 m, and the sheet says **"No mast"**. The new height is on
  show, but nothing says that it changed. Undo takes it back, until a reload.
- It depends on the screen and the scroll. It also happened at 375 × 667, 430 × 932 and 768 × 1024
  (21.5 to 23.5 m), but not at 360 × 740 or 412 × 915, nor with the button scrolled to the top.

### For the owner to decide

I saw each of these. They follow the rules as written, but could hurt a user. A roof is given in
meters east and south, and is 7 m high unless it's one of the four houses.

1. **Should a link be warned of another relay's building?** From (2180, 1297), answer "No" to
   everything toward Dipòsit and Ajuntament. The sheet says "If Dipòsit goes down: join through
   Ajuntament, with no mast", with no warning. That line passes 0.4 m from the middle of Dipòsit's
   18 m water tower, 3 m above the ground. Cal Forner's line to Molí goes through the town hall
   likewise. Relays are on the plan, but are never suggested.
2. **Should taking a suggestion as it stands count as correcting it?** At Cal Forner, save the old
   town unchanged toward Ajuntament, and finish, for a 4.5 m mast. Then pick it toward Dipòsit, and
   make it 8–20 m. The page goes back to "Yes! Join through Ajuntament", 4.5 m, with no warning. At
   her own 20 m, that line would take 14 sections.
3. **Should "Remove" on another line say how much it removes?** At Cal Forner, add trees from 1 to
   50 m, 10–12 m tall, toward Ajuntament, and finish, for a 6 m mast. Ermita lists them as "Trees at
   1 m", stated toward Ajuntament. Removing that row removes all 50 m, and Ajuntament's finished
   sheet becomes "No mast".
4. **Should something marked be suggested if it's in the cigar, but beside the sight line?** From
   (1750, 1180), the line to Dipòsit misses the 14–20 m Pujol pines by 0.5 m, where it's 10 m up and
   the cigar's radius is 2 m. They're never suggested, and the sheet says "No mast" with no warning.
   From 1 m further south, it warns of them.
5. **Should a roof that's inside a marked wood be warned of it?** (1928, 1310) is in the Pujol
   pines, but its line to Dipòsit leaves them within the 10 m yard. It gets "No mast", and no warning.
6. **Should a stray click on the plan clear her answers?** After "Change roof", a double click, as
   if to zoom, moves the roof and clears them. The page does say that moving clears them, and Undo
   brings them back, until a reload or a change in another tab.

Two smaller ones: a save that's cut short starts afresh with no message. And on a steep 25 m link,
"Only just clear" can be inside the true zone, by README.md's own figure of 20 cm.
