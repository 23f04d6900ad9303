# Can my roof join?

A joining guide for the rooftop wireless network of Miralbosc, a made-up valley in Catalonia. It's
one web page with no server, written in Stet. Stet's pages are experimental, and this one has only
been tried in Chromium.

1. **Put your roof on the plan,** by a click, a drag or the arrow keys, and say how high it is.
2. **Say what stands toward the most promising relay:** trees, then ridges, then buildings. Give each
   a distance and a range of heights. The page suggests what the plan shows on that line, and moves
   to the next relay if yours is blocked.
3. **Get a side view, a mast height and a direction to aim,** on a sheet that prints.

Under the plan, you can switch relays and links off and on to see what an outage or a repair would
mean. Your answers stay in the browser, and every change to them can be undone until you reload.

    stet run --watch    # serves it at http://127.0.0.1:8080, with Node 22.15 or later
    stet test
    stet prove
    stet release        # writes the site to site/dist

## The rules

- A recommended link clears the tallest stated estimate of every obstacle.
- The mast is the fewest whole pole sections that will do.
- A relay is offered only if it has its own working path to the gateway.

The brief leaves the rest open, so these are this page's choices.

- "Clear" means the whole first Fresnel zone at 5 GHz, measured straight down from the sight line.
  Installers often settle for 60% of it. The Earth's curve is left out, and is under 8 cm here.
- The plan's own ground has to be cleared too. An obstacle stands on it, at one point on the line.
- An obstacle's two heights can be typed in either order, and typing one never changes the other.
  The smaller is saved as the shortest estimate, and the larger as the tallest. The form's verdict
  and the side view are for just what would be saved, so while a figure is refused, the side view
  shows the saved answers alone.
- A section is 1.5 m, and a mast has at most six. It may have none, with the dish on a bracket.
- A link is at most 2 km long, and a roof can't be within 25 m of a relay.
- The most promising relay is the nearest one that isn't ruled out. If several have been surveyed
  and work, the one with the shortest mast is recommended, and the nearer one wins a tie.
- An obstacle counts toward the relay that it was stated for. If it's near the line to another, it's
  suggested there. A suggestion never counts until it's saved, but a recommendation lists any that
  were left out.
- A suggestion goes, from the questions and from the sheet, only while you have stated an obstacle
  of the same kind toward that relay, and either:
  - it's at exactly the suggestion's distance, whatever its heights, since that's a correction; or
  - it's elsewhere in the same marked wood, ridge or buildings (for a suggestion from your answers,
    within 15 m of it), and taken alone it calls for at least as many sections as the suggestion
    would, taken alone.

  Otherwise it stays, though it doesn't hold up a recommendation. "Taken alone" leaves aside both
  your other answers and any mast that the bare ground calls for. The first 10 m from your roof are
  taken to be open yard, and no part of anything that's marked.
- The same thing isn't suggested twice. One of your answers toward another relay isn't listed apart
  while an earlier suggestion that's still listed has the same kind and place, is at least as tall,
  and calls for at least as many sections.
- In the side view, a height label that would overlap another goes lower. Where a crowd leaves no
  room, those of the obstacles that call for the most sections are placed first, and the rest are
  left out. The list has every height.
- Moving the roof clears the answers, and changing its height keeps them.

## What's proved

For every roof, set of answers and outage, whenever the advice is worked out without a panic:

- The recommended mast keeps the clear space above the tallest estimate of everything stated on that
  line, and above the ground at every meter. No smaller number of sections does.
- A relay that's asked about or recommended has a path to the gateway on which every relay is on and
  no link is broken. It's also in range, and needs at most six sections.
- Nothing is recommended until all three questions about it have been answered.
- The page says that a roof can't join only if every relay has no working path, is out of range, or
  can't be cleared with six sections.
- Every stated obstacle lies between the roof and its relay, and no answer outlives a move of the
  roof.
- A suggestion that was found is dropped if you have corrected or matched it, and otherwise only if
  it repeats one that's kept. So if the mast is too short for one that you haven't corrected, a
  suggestion of that kind for which it's too short is kept. Finding the suggestions, and how far
  along the line each extends, is only tested.

Those claims take each line's length and altitudes as given. Reading them off the plan is only
tested. The main claims are on `advise` in site/src/rules/advice.stet, and "clear" is defined by
`is_clear` in site/src/rules/clearance.stet. Those about suggestions are on `left_out` in
site/src/rules/hints.stet.

## What's only tested

- The altitudes and distances, the bearing and the tilt, and the "clear by" figures.
- Which of several usable relays comes first, finding the suggestions and putting them on the page,
  and the tip on what to measure.
- All that the page shows and does: the words, the drawings, the form, dragging, saving and Undo.
  Its tests read the figures and drawings back, and compare them with answers worked out separately.
  The form is tried with random runs of typing and sliding, and the side view's labels are measured
  in Chromium with random crowds of obstacles.

## The code

In site/src, rules/ has the rules and the made-up valley, drawing/ has the pictures' geometry,
visit.stet has the state, and views/ has the markup.

It uses Stet's look, icons, extra/zoomable, extra/data_table, extra/undo and widgets/range_slider.
It leaves out dialogs and toasts, since the form has to sit beside the side view that follows it,
and Undo takes the place of "Are you sure?". It has no tabs, since the questions come in a fixed
order, and no tooltips, since each explanation is on the page. extra/tree_view doesn't suit a
network that has loops.
