# Can my roof join?

A joining guide for the rooftop wireless network of Miralbosc, a made-up valley in Catalonia. It's
one web page with no server, written in Stet. Stet's pages are experimental, and this one has only
been tried in Chromium.

1. **Put your roof on the plan,** by a click, a drag or the arrow keys, and say how high it is. A
   key moves it 10 m, or 100 m with Shift and 1 m with Alt.
2. **Say what stands toward the most promising relay:** trees, then ridges, then buildings. Give each
   a distance, or its two edges, and a range of heights. The page suggests what the plan shows on
   that line, and moves to the next relay if yours is blocked.
3. **Get a side view, a mast height and a direction to aim,** on a sheet that prints. It names a
   standby, for when your relay goes down.

Under the plan, you can switch relays and links off and on to see what an outage or a repair would
mean. Your answers stay in the browser. Undo takes back the last 1,000 changes, until you reload or
another tab changes something. It's off while an obstacle's form is open.

    stet run --watch    # serves it at http://127.0.0.1:8080, with Node 22.15 or later
    stet test
    stet prove
    stet release        # writes the site to site/dist

## The rules

- A recommended link clears the tallest estimate at every meter of everything that counts on its
  line.
- The mast is the fewest whole pole sections that will do.
- Lengthening an obstacle never shortens the mast toward any relay.
- A relay is offered only if it has its own working path to the gateway.
- If the mast is too short for any meter of something marked, at the plan's heights or your tallest
  correction's, the sheet warns you, unless you have corrected it on that line. That's proved only
  for the meters that the sight line itself crosses, beyond the first 10 m.
- No sheet depends on a switch that you flipped without saying so.
- The standby is never the sheet's own relay, nor one with a question unanswered.
- Naming a standby never changes the recommended relay, its mast or its aim.
- Scrolling, a double tap on a button, or changing one figure never changes another that you gave.
- A figure is saved as the number that you typed, or refused.
- Before you remove an answer, you can see all that will go.

The brief leaves the rest open, so these are this page's choices.

- "Clear" means the whole first Fresnel zone at 5 GHz, measured straight down from the sight line.
  Installers often settle for 60% of it. The Earth's curve is left out, and is under 8 cm here. On a
  steep line the true zone hangs a little lower: about 20 cm on a 25 m link, and 3 cm on a 100 m one.
- The plan's own ground has to be cleared too. An obstacle stands on it, at one point or along a
  stretch of the line.
- If "Other edge" is empty or the same as "Distance", the obstacle is a point. Otherwise it's a
  stretch between the two, which can be typed in either order. Typing or sliding one never changes
  the other.
- Each figure is in whole meters. A comma may set off the thousands, as in 1,100, but 30,5 is
  refused. "Other edge" takes just what "Distance" does, except that it may be empty.
- A stretch stands at every whole meter from edge to edge, with its heights measured from the ground
  at each. It calls for as many sections as its worst meter, "Clear by" is its least room, and the
  tip on what to measure lowers all of it. Answers that were saved before there were stretches load
  as points.
- An obstacle's two heights can be typed in either order, and typing or sliding one never changes
  the other. The smaller is saved as the shortest estimate, and the larger as the tallest. Their
  slider is off while either is refused. The form's verdict and the side view are for just what
  would be saved, so while a figure is refused, the side view shows the saved answers alone.
- A section is 1.5 m, and a mast has at most six. It may have none, with the dish on a bracket.
- A link is at most 2 km long, and a roof can't be within 25 m of a relay. Distances are rounded
  down to whole meters, for these limits and for which relay is nearer.
- The most promising relay is the nearest one that isn't ruled out. If several have been surveyed
  and work, the one with the shortest mast is recommended, and the nearer one wins a tie.
- Every sheet names a standby, on screen and in print. It's the best other relay that you could turn
  to, of those whose three questions you have finished: the shortest mast wins, and the nearer relay
  wins a tie. Its mast and aim are those on its own sheet. It follows your answers, the switches and
  Undo, and isn't saved.
- A standby needs a working path to the gateway that doesn't pass through the sheet's relay. So
  Ajuntament, which is the gateway, never has one.
- If there's no standby, the sheet says so. On screen, a button then opens the next question about
  the nearest relay that could still become one, if there is any.
- If the standby's own sheet lists suggestions that were left out, they're listed under the standby
  too, since its mast may be too short for them.
- An obstacle counts toward the relay that it was stated for, even if that relay can't be used. Each
  of its meters that's within 2 m of another relay's line is placed at the nearest meter between the
  roof and that relay. They count there as one obstacle, from the first to the last, as if you had
  stated it, but it finishes no question.
- It never counts toward a relay whose direction is more than 90° from its own relay's. Otherwise a
  line includes its ends, so something that's 1 or 2 m from the roof counts on every line up to 90°
  away.
- It stays one answer. You can remove it from any list, and change it in its own relay's. On
  another's, its row gives its own relay and its place there. On screen it adds that removing it
  here removes all of it, and a screen reader hears both with the button.
- The rest of its meters that are within 15 m of a line make one suggestion there. Something marked
  is suggested from its first meter on the line to its last. The first 10 m from your roof are taken
  to be open yard, and no part of anything that's marked.
- Picking a suggestion fills in both edges. It never counts until it's saved, but a recommendation
  lists any that were left out.
- A suggestion goes, from the questions and from the sheet, only while an obstacle of the same kind
  counts toward that relay, and either:
  - it has exactly the suggestion's two edges, whatever its heights, since that's a correction; or
  - at least one of its meters is in the same marked wood, ridge or buildings (for a suggestion from
    your answers, within 15 m of it), and taken alone it calls for at least as many sections as the
    suggestion would, taken alone. That's a match.

  Otherwise it stays, though it doesn't hold up a recommendation. "Taken alone" leaves aside both
  your other answers and any mast that the bare ground calls for.
- A stretch may match its own suggestion. If the part that counts on another line calls for as many
  sections as the rest, the rest isn't suggested there, since it couldn't make the mast taller.
- **Trimming a wood and lowering it leaves the warning.** With other edges your answer isn't a
  correction, and if it calls for fewer sections it isn't a match. To be rid of the warning, keep
  both of the suggestion's edges, and change only its heights.
- If your tallest correction of something marked is taller than the plan, it's suggested "With your
  heights" on other lines through the same landmark, in place of the plan's. A lower one leaves the
  plan's warning there, unless it counts on that line too, with exactly that line's two edges.
- So a lower correction also counts as one on a second line where it has exactly the landmark's
  edges. At Cal Forner, Molí is straight behind Ajuntament, and both lines cross the old town from
  57 to 285 m. Make it 3–4 m toward Ajuntament, and Molí lists that answer and no warning. Dipòsit
  keeps the plan's.
- Of suggestions of one kind with the same two edges, only the tallest is listed.
- The same thing isn't suggested twice. One of your answers toward another relay isn't listed apart
  while an earlier suggestion that's still listed has the same kind, is at least as tall, and calls
  for at least as many sections, if they're in the same place. As for a match, one meter is enough.
- In the side view, a height label that would overlap another goes lower. Where a crowd leaves no
  room, those of the obstacles that call for the most sections are placed first, and the rest are
  left out. The list has every height.
- Today's network is the one on a fresh page. While any switch differs from it, every sheet, and the
  page that says a roof can't join, names each such switch, relays before links, on screen and in
  print. The heading over the switches then reads "The network as you have set it".
- A swipe that scrolls changes nothing, wherever it starts, and nor does a touch that stops the page
  gliding. A slider follows a finger that drags it sideways, and takes a tap as the finger lifts.
- The second half of a double tap or click does nothing to a control that the first half brought
  under your finger. A press that's over half a second later, or somewhere else, is a separate one.
- Moving the roof clears the answers, and changing its height keeps them.
- All tabs show the same answers. If one has missed another's change, its next press saves nothing,
  and brings it up to date.
- A half-filled form outlasts an outage, or a change in another tab, as long as the roof stays put
  and the form's relay can be used. Looking at another relay, starting over or reloading drops it.
  So does "Change roof" in another tab, even if the roof then stays where it was.

## Limits

**A sheet may give too short a mast, with no warning, in these cases.**

- Another relay's building is never suggested, even if your line goes through it, as Cal Forner's
  line to Molí goes through the town hall.
- Something marked is suggested only if the sight line itself crosses it. A wood that's just beside
  the line isn't, though it may be inside the cigar.
- Nothing in the first 10 m is suggested. So a roof that's inside a marked wood isn't warned of it,
  if its line leaves the wood by then.
- A suggestion that you save unchanged counts as corrected. If you then make the same wood or
  buildings taller toward another relay, the first line isn't warned.
- On a steep, short link, "Only just clear" can be inside the true zone, by about 20 cm at 25 m.

**These can cost you answers, or get in your way.**

- After "Change roof", a click or a double click on the plan moves the roof, and clears your
  answers. So does a pinch that starts on the red house. Undo brings them back, until you reload or
  another tab changes something.
- Undo doesn't show what it took back, which may be about another relay than the one on show.
  There's no Redo.
- A save that was cut short starts afresh, with no message.
- Until the roof is placed, a swipe on the plan doesn't scroll. On a phone that's held sideways, the
  plan fills most of the first screen, so start the swipe beside it.
- A browser that's set to English never shows a comma in a field, so a refused 30,5 reads 305. A
  comma that you put into the middle of a figure that's already there is ignored.
- Two taps 0.4 s apart can answer two questions, since the browser doesn't count them as a double tap.
- A click outside the form, such as on "Zoom in", can clear a refused figure. The page says so, and
  "Save" stays off until you go back to that field.

## What's proved

These hold for every roof, set of answers and outage, unless the page panics while working them out.
The files are in site/src/rules. All of them share three limits.

- **They're about the calculation, and not the screen.** That the page passes on the figures that
  you gave, and shows and prints the answers, is only tested.
- **They take some of the plan's geometry on trust.** The ground's altitude at a point, whether a
  point is inside something marked, how far it is from a line and along it, and the angle between
  two lines are only tested. So is the direction to aim.
- **A mast is sized only for the ground and your saved answers.** A suggestion that you leave out
  may still block the link.

**Your answers** (draft.stet, survey.stet)

- The form's figures are accepted just when both edges are between the roof and the relay, and both
  heights are from 1 to 200 m. The obstacle then has those edges and heights, in order.
- Sliding a height to a new figure changes one field at most, and keeps the other estimate. While
  either is refused, it changes nothing. Telling which thumb you moved is only tested.
- Saving adds it toward the form's relay, and replaces only the one that you were changing. Any mast
  that's then offered for that relay clears both heights, from edge to edge. A refused obstacle
  changes nothing.
- Adding or removing an answer, and finishing or reopening a question, changes just that one. So
  does switching a relay or a link (network.stet).
- Every answer lies wholly between the roof and its relay. Moving the roof clears the answers, and
  changing its height keeps them.
- An answer also counts on another relay's line, with the same kind and heights, from the first to
  the last of its meters that are within 2 m of it. It doesn't if the lines are over 90° apart.

**The line and the clearance** (roof.stet, plan.stet, mast.stet, clearance.stet)

- A line's length is the distance on the plan, rounded down to a meter, and its ground is read off
  the plan at each meter. The roof and the relay's antenna each stand their own height above the
  ground at their end.
- "Clear" always means that the first Fresnel zone passes above something, measured straight down
  from the sight line (`is_clear`).
- Before it's rounded, a "Clear by" figure is just how many whole centimeters the obstacle could grow
  and still be clear. It's negative just when the obstacle isn't clear. The figures for the zone's
  underside in the side view are as exact.

**The advice** (advice.stet, prospect.stet, network.stet, notebook.stet, doubt.stet)

- For every relay that's offered, recommended or not, the link clears the ground and the tallest
  estimate of every answer that counts on its line, at every meter. With fewer sections it wouldn't.
- Such a relay has a path to the gateway on which every relay is on and no link is broken. It's also
  in range, and needs at most six sections.
- Lengthening any of your answers, at either edge, never shortens the mast toward any relay.
- No relay gets "Yes!" or "would work too" until you have answered all three questions about it.
  Until then, its next question is the first that you haven't.
- If any relay works, the one with the shortest mast is recommended, and the nearer one wins a tie.
  Otherwise you're asked about the nearest that isn't ruled out.
- A relay is ruled out only for a reason that's true: it's off, has no working path, is out of
  range, or can't be cleared with six sections. You're told that a roof can't join only if every
  relay is ruled out.
- The "changes that you tried" are just the switches that differ from a fresh page's, each as you
  set it. If there are none, any path that's offered works today.
- The mast in a "Worth measuring" tip is too short now, and would do if all of that obstacle were
  only as tall as its shortest estimate.

**The standby** (advice.stet)

- It's never the sheet's own relay, and you have answered all three questions about it. It has a
  working path to the gateway that avoids the sheet's relay, so the gateway never has a standby.
- Its mast is the one on its own sheet, so the rules above hold for it too.
- Of the relays that work and have such a path, it has the shortest mast, and the nearer one wins a
  tie. There's no standby only if there's no such relay. You're then offered the nearest that has
  such a path and isn't ruled out, if there is any.
- Working it out can't change the recommendation.

**The suggestions** (finding.stet, suggesting.stet)

- Each marked wood, ridge or group of buildings that the sight line crosses is found, from its first
  meter on the line to its last. It has the plan's heights, or your tallest correction's if that's
  taller.
- Each of your answers toward another relay is found too, from the first to the last of its meters
  that are within 15 m of the line and don't count there.
- Nothing else is found. So there's no warning of something marked that's just beside the sight line
  or only in the first 10 m, nor of another relay's building, even if it would block the link.
- What's found is suggested, nearest first, unless you have corrected or matched it, or it repeats
  another suggestion. Of those with the same kind and edges, only the tallest that you haven't
  matched is listed.
- If the mast is too short for something that's found, you're warned of it, or of something else of
  its kind that the mast is too short for.
- **A correction ends that warning on its line.** Any answer that counts there with the suggestion's
  kind and two edges is a correction, even one that you saved unchanged. Making the same wood taller
  on another line doesn't bring the warning back.

## What's only tested

- The ground's altitude at a point, the 25 m round each relay, the bearing and the tilt, the
  cigar's upper edge, and the rounding of the "Clear by" figures.
- Where an obstacle stands on another relay's line. That's compared with a model in whole numbers,
  for points and stretches, from random roofs that are about in line with two relays.
- That a path has the fewest hops, which relays are listed as passed over, the order of the changes
  that you tried, and that the tip on what to measure is given whenever one could help, with the
  shortest mast that it could promise.
- All that the page shows and does: the words, the drawings, the form, dragging, saving and Undo.
  Its tests read the figures and drawings back, and compare them with answers worked out separately.
  The form's heights are tried with random runs of typing and sliding, and the side view's labels
  are measured in Chromium with random crowds of obstacles. Each control that saves is tried on a
  tab that has missed another's change.
- That your figures stay as you gave them. In Chromium, a finger swipes from each of the guide's
  controls, and fields, sliders and the red house are brought under the second half of a double
  press. Figures are typed with commas and other marks, in English and in Catalan. Each row of
  random lists is removed, and its words are compared with what went. Touch is emulated, and hasn't
  been tried on a real phone. The touch that stops a gliding page was only tried by hand.
- That the views hand the rules the right things. Long random sessions are compared after each step
  with a plain list of what was said: what's saved and listed, the suggestions, and each sheet's
  mast, clearances and standby. After every event in every page test, a `tested claim` checks that
  an open form is about the roof and the relay on show.

As the page runs, it checks a saved survey when it's read back, and starts afresh if a figure is out
of bounds or an obstacle is off its line. Any index or sum that wasn't proved safe is checked too,
and panics if it fails.

## The code

In site/src, rules/ has the rules and the made-up valley, drawing/ has the pictures' geometry,
visit.stet has the state, and views/ has the markup. There, sliders.stet and double_press.stet guard
every control on the page against a swipe or a double press.

It uses Stet's look, icons, extra/zoomable, extra/data_table, extra/undo and widgets/range_slider.
It leaves out dialogs and toasts, since the form has to sit beside the side view that follows it,
and Undo takes the place of "Are you sure?". It has no tabs, since the questions come in a fixed
order, and no tooltips, since each explanation is on the page. extra/tree_view doesn't suit a
network that has loops. The two edges have plain sliders, since widgets/range_slider keeps its thumbs
in order, and has no way to leave one empty.
