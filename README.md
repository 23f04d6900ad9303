# Can my roof join?

This page helps a villager join the rooftop wireless network of Miralbosc, a made-up valley in
Catalonia. You put your roof on a plan, and say what trees, ridges and buildings stand toward a
relay. It gives you a sheet to print, with a side view, a mast height, a direction to aim, and a
standby relay for when yours goes down. Before you trust a sheet, read the
[five ways to get too short a mast](#five-ways-to-get-too-short-a-mast).

It's written in Stet and has no server, so your answers stay in the browser. Stet's pages are
experimental, and this one has only been tried in Chromium.

    stet run --watch    # serves it at http://127.0.0.1:8080, with Node 22.15 or later
    stet test           # takes about five minutes, and needs Chromium
    stet prove
    stet release        # writes the site to site/dist

## An example

1. Open a fresh page, or press "Start over". Keep Can Pujol's 7 m roof, and press "This is my roof".
2. The page asks "Any trees toward Dipòsit?", and suggests a wood. Press "The Pujol pines".
3. The plan has the pines at 14–20 m, but you know that they're lower. Make the two heights 8 and
   10, and press "Save".
4. Press "No more trees", "No ridges" and "No buildings".

Beside the side view, the sheet then says:

    Yes! Join through Dipòsit
    4.5 m mast
    3 sections of 1.5 m
    Dish 11.5 m above ground
    Aim at 69°
    Tilt 2.7° up
    Worth measuring: if the top of the trees from 92 to 261 m is only 8 m up, you would need a 1.5 m mast.

## The rules

The brief, in SPEC.md, gives three.

1. A recommended link clears the tallest estimate at every meter of everything that counts on its
   line.
2. The mast is the fewest whole pole sections that will do.
3. A relay is offered only if it has its own working path to the gateway.

The rest are this page's choices. In them, an *obstacle* stands on the line from your roof to a
relay, and an *answer* is an obstacle that you have saved. A *suggestion* is one that the page
thinks may be there. A *landmark* is a wood, a ridge or a group of buildings that's marked on the
plan.

### Your roof

- You place it by a click, a drag or the arrow keys, and say how high it is. A key moves it 10 m, or
  100 m with Shift and 1 m with Alt. It can't be within 25 m of a relay.
- Moving the roof clears your answers, and changing its height keeps them.

### Clearance and the mast

- "Clear" means that the whole first Fresnel zone at 5 GHz, the cigar-shaped space round the sight
  line, passes above the plan's ground and each obstacle. Installers often settle for 60% of it.
- The zone is measured straight down from the sight line, so on a steep line the true one hangs
  lower: by about 20 cm on a 25 m link, and 3 cm on a 100 m one. The Earth's curve is left out, and
  is under 8 cm here.
- A section is 1.5 m, and a mast has at most six. It may have none, with the dish on a bracket.
- An obstacle is a point, or a *stretch* that stands at every whole meter from edge to edge, with its
  heights measured from the ground at each. A stretch calls for as many sections as its worst meter,
  "Clear by" is its least room, and the tip on what to measure lowers all of it.
- Lengthening an obstacle never shortens the mast toward any relay.
- In the side view, a height label that would overlap another goes lower. If there's no room for
  them all, the obstacles that call for the most sections keep theirs. The list has every height.

### Which relay

- The page asks about trees, then ridges, then buildings, toward the nearest relay that isn't ruled
  out. If your answers block that one, it moves on to the next.
- Of the relays that work and whose questions you have finished, the one with the shortest mast is
  recommended, and the nearer one wins a tie.
- A link is at most 2 km long. Distances are rounded down to whole meters, for that limit, for the
  25 m round a relay, and for which relay is nearer.
- The switches under the plan let you try an outage or a repair. Today's network is the one on a
  fresh page. While any switch differs from it, their heading reads "The network as you have set
  it". Every sheet, and the page that says a roof can't join, then names each such switch, relays
  before links, on screen and in print.

### The standby

- Every sheet names a standby, on screen and in print, or says that it has none. It's chosen as the
  recommended relay is, from the other relays that have a working path to the gateway without the
  sheet's relay. So you have finished its three questions, and Ajuntament, which is the gateway,
  never has one.
- Its mast and aim are those on its own sheet. Any suggestions that are left out there are listed
  under the standby too, since its mast may be too short for them.
- It follows your answers, the switches and Undo, and isn't saved. It never changes the recommended
  relay, its mast or its aim.
- If there's none, a button on screen opens the next question about the nearest relay that could
  still become one, if there is any.

### The form

- An obstacle has two edges and two heights, and each pair can be in either order. The smaller
  height is its shortest estimate, and the larger is its tallest. If "Other edge" is empty or the
  same as "Distance", it's a point.
- A figure is saved as the number that you typed, or refused. It has to be in whole meters. A comma
  may set off the thousands, as in 1,100, but 30,5 is refused. "Other edge" takes just what
  "Distance" does, except that it may be empty.
- Typing or sliding one figure never changes another. The heights' slider is off while either height
  is refused.
- The form's verdict and the side view are for just what would be saved. So while a figure is
  refused, the side view shows the saved answers alone.
- A half-filled form outlasts an outage, or a change in another tab, as long as the roof stays put
  and the form's relay can be used. Looking at another relay, starting over or reloading drops it.
  So does "Change roof" in another tab, even if the roof then stays where it was.

### Answers on other lines

- An answer counts toward the relay that it was stated for, even if that relay can't be used.
- It also counts on another relay's line, as if you had stated it there, but finishes no question.
  Each of its meters that's within 2 m of that line is placed at the nearest meter between the roof
  and that relay, and they make one obstacle, from the first to the last.
- It never counts toward a relay whose direction is more than 90° from its own relay's. Otherwise a
  line includes its ends, so something that's 1 or 2 m from the roof counts on every line up to 90°
  away.
- It stays one answer. You can change it in its own relay's list, and remove it from any list, where
  you can first see all that will go. On another relay's list, its row gives its own relay and its
  place there. On screen the row adds that removing it here removes all of it, and a screen reader
  hears both with the button.

### Suggestions

- A landmark is suggested from its first meter on the line to its last. The first 10 m from your
  roof are taken to be open yard, and no part of any landmark.
- Of an answer toward another relay, the meters that are within 15 m of the line and don't count
  there make one suggestion.
- Picking a suggestion fills in the form, with both edges. It never counts until it's saved, and it
  doesn't hold up a recommendation, but the sheet lists any that were left out.
- A suggestion goes, from the questions and from the sheet, only while an answer of the same kind
  counts on that line and corrects or matches it.
  - A *correction* has exactly the suggestion's two edges, whatever its heights.
  - A *match* is in the same place, and calls for at least as many sections as the suggestion would.
    Each is taken alone, without your other answers or any mast that the bare ground calls for. To
    be in the same place, one of its meters has to be in the landmark, or within 15 m of a
    suggestion that comes from your answers.
- **So trimming a wood and lowering it leaves the warning.** To be rid of it, keep both of the
  suggestion's edges, and change only its heights.
- A stretch may match its own suggestion. If the part that counts on another line calls for as many
  sections as the rest, the rest isn't suggested there.
- If your tallest correction of a landmark is taller than the plan, other lines through it suggest
  it "With your heights". A lower one leaves the plan's warning on them, unless it counts there too
  with exactly that line's two edges. At Cal Forner, for example, the lines to Ajuntament and Molí
  both cross the old town from 57 to 285 m. Make it 3–4 m toward Ajuntament, and Molí lists that
  answer and no warning, while Dipòsit keeps the plan's.
- Nothing is suggested twice. Of those with the same kind and edges, only the tallest is listed. Nor
  is one of your answers listed while an earlier suggestion on the list has the same kind, is in the
  same place, is at least as tall, and calls for at least as many sections.
- If the mast is too short for any meter of a landmark on the sight line, at the plan's heights or
  your tallest correction's, the sheet warns you, unless you have corrected it on that line.

### Saving, Undo and other tabs

- Undo takes back the last 1,000 changes, until you reload or another tab changes something. It's
  off while the form is open.
- All tabs show the same answers. If one has missed another's change, its next press saves nothing,
  and brings it up to date.
- An answer that was saved with only one edge loads as a point.

### Swipes and double presses

- A swipe that scrolls changes nothing, wherever it starts, and nor does a touch that stops the page
  gliding. A slider follows a finger that drags it sideways, and takes a tap as the finger lifts.
- The second half of a double tap or click does nothing to a control that the first half brought
  under your finger, so it never changes a figure that you gave. A press that's over half a second
  later, or somewhere else, is a separate one.

## Limits

### Five ways to get too short a mast

In these cases, a sheet may give too short a mast with no warning.

1. Another relay's building is never suggested, even if your line goes through it, as Cal Forner's
   line to Molí goes through the town hall.
2. A landmark is suggested only if the sight line itself crosses it. A wood that's just beside the
   line isn't, though it may be inside the cigar.
3. No landmark is suggested in the first 10 m. So a roof that's inside a marked wood isn't warned of
   it, if its line leaves the wood by then.
4. A suggestion that you save unchanged counts as corrected. If you then make the same landmark
   taller toward another relay, the first line isn't warned.
5. On a steep, short link, "Only just clear" can be inside the true zone, by about 20 cm at 25 m.

### What can cost you answers, or get in your way

- After "Change roof", a click or a double click on the plan moves the roof, and clears your
  answers. So does a pinch that starts on the red house. Undo brings them back, while it lasts.
- Undo doesn't show what it took back, which may be about another relay than the one on show.
  There's no Redo.
- A save that was cut short starts afresh, with no message.
- Two taps 0.4 s apart can answer two questions, if the browser doesn't take them for a double tap.
- Until the roof is placed, a swipe on the plan doesn't scroll. On a phone that's held sideways, the
  plan fills most of the first screen, so start the swipe beside it.
- A browser that's set to English never shows a comma in a field, so a refused 30,5 reads 305. A
  comma that you put into the middle of a figure that's already there is ignored.
- A click outside the form, such as on "Zoom in", can clear a refused figure. The page says so, and
  "Save" stays off until you go back to that field.

## What's proved

These hold for every roof, set of answers and outage, unless the page panics while working them out.
They're about the calculation and not the screen, and they take some of the plan's geometry on
trust, as [What's only tested](#whats-only-tested) says. A mast is sized only for the ground and your
saved answers, so a suggestion that you leave out may still block the link.

The claims are in site/src/rules. Start with those on `advise`, in advice.stet.

**The advice** (advice.stet, prospect.stet, network.stet, notebook.stet, doubt.stet)

- The brief's three rules hold for every relay that's offered, recommended or not. It's also in
  range, its link clears the ground, and it needs at most six sections.
- The relay to ask about, the recommended one, the standby and the one to try as a standby are all
  chosen as the rules say. The standby has the mast of its own sheet, and can't change the
  recommendation.
- No relay gets "Yes!" or "would work too" until you have finished its three questions. Until then,
  its next question is the first that you haven't.
- Lengthening an answer, at either edge, never shortens the mast toward any relay.
- A relay is ruled out only for a reason that's true: it's off, has no working path, is out of
  range, or can't be cleared with six sections. You're told that a roof can't join only if every
  relay is ruled out.
- The "changes that you tried" are just the switches that differ from a fresh page's, each as you
  set it. If there are none, any path that's offered works today.
- The mast in a "Worth measuring" tip is too short now, and would do if all of that obstacle were
  only as tall as its shortest estimate.

**The line and the clearance** (roof.stet, plan.stet, mast.stet, clearance.stet)

- A line's length is the distance on the plan, rounded down, and its ground is read off the plan at
  each meter. The roof and the relay's antenna each stand their own height above the ground.
- "Clear" always means what the rules above say, which the claims spell out in `is_clear`.
- Before it's rounded, a "Clear by" figure is just how many whole centimeters the obstacle could grow
  and still be clear, and it's negative just when the obstacle isn't clear. The figures for the
  cigar's underside in the side view are as exact.

**Your answers** (draft.stet, survey.stet)

- The form's figures are accepted just when both edges are between the roof and the relay, and both
  heights are from 1 to 200 m. The obstacle then has those edges and heights, in order. Otherwise
  the refusal is for the first that's wrong, of the distance, the other edge and the heights.
- Sliding a height changes one field at most, and keeps the other estimate. While either is refused,
  it changes nothing.
- Saving adds the obstacle toward the form's relay, and replaces only the one that you were changing.
  Any mast that's then offered for that relay clears both heights, from edge to edge. A refused
  obstacle changes nothing.
- Adding or removing an answer, finishing or reopening a question, and switching a relay or a link
  each change just that one.
- Every answer lies wholly between the roof and its relay. Moving the roof clears the answers, and
  changing its height keeps them.
- An answer counts on another line, with the same kind and heights, from the first to the last of
  its meters that are within 2 m of it, unless the lines are over 90° apart.

**The suggestions** (finding.stet, suggesting.stet)

- The page finds each landmark that the sight line crosses, and each answer that's alongside it,
  with the edges and heights that [the rules](#suggestions) give. It finds nothing else.
- What's found is suggested, nearest first, unless it's corrected, matched or a repeat. Of those with
  the same kind and edges, only the tallest that you haven't matched is listed.
- If the mast is too short for something that's found, and you haven't corrected it on that line,
  you're warned of it, or of something else of its kind that the mast is too short for. The first
  four of the five ways above are what this leaves out.

## What's only tested

- **Some of the geometry is only tested.** That's the ground's altitude at a point, whether a point
  is inside a landmark, how far it is from a line and along it, and the angle between two lines. So
  where an answer stands on another line is also compared with a model in whole numbers, from random
  roofs. The 25 m round each relay, the bearing, the tilt, the cigar's upper edge and the rounding of
  "Clear by" are only tested too.
- **So are a few details of the advice.** They are that a path has the fewest hops, which relays are
  listed as passed over, the order of the changes that you tried, and that the tip is given whenever
  one could help, with the shortest mast that it could promise.
- **So is all that the page shows, prints and does,** including the form, dragging, saving and Undo.
  The tests read the figures and drawings back, and compare them with answers that were worked out
  separately. They try the heights with random typing and sliding, the labels with random crowds,
  Remove on each row of random lists, and each control that saves on a tab that's out of date.
- **So is that the page hands the rules what you gave it,** including which thumb you slid. Long
  random sessions are compared after each step with a plain list of what was said. After every event
  in every page test, a `tested claim` checks that an open form is about the roof and the relay on
  show.
- **Swipes, double presses and commas are tested in Chromium,** the commas in English and in Catalan.
  Touch is emulated, and hasn't been tried on a real phone. The touch that stops a gliding page was
  only tried by hand.

As the page runs, it checks a saved survey when it's read back, and starts afresh if a figure is out
of bounds or an obstacle is off its line. Any index or sum that wasn't proved safe is checked too,
and panics if it fails.

## The code

The code is in site/src.

- rules/ has the rules and the made-up valley, and drawing/ has the pictures' geometry.
- visit.stet has the page's state, and words.stet has the wording that its views share.
- form/ has the obstacle's form, with its own state.
- views/ has the rest of the markup. Read double_press.stet and sliders.stet there before you add a
  control.
- Each .tests file is about one subject, and helpers.tests has the steps that page tests share. Spec
  functions and the tests' own models repeat the code that they check on purpose, so that one slip
  can't change both.

The page uses Stet's look, icons, extra/zoomable, extra/data_table, extra/undo and
widgets/range_slider. It leaves out dialogs and toasts, since the form has to sit beside the side
view that follows it, and Undo takes the place of "Are you sure?". It has no tabs, since the
questions come in a fixed order, and no tooltips, since each explanation is on the page.
extra/tree_view doesn't suit a network that has loops. The two edges have plain sliders, since
widgets/range_slider keeps its thumbs in order, and has no way to leave one empty.
