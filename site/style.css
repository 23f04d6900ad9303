@import "stet/look";

@palette { color: #b8482a; gray: warm }

:root {
  --font-heading: "Iowan Old Style", "Palatino Linotype", Palatino, Georgia, "Liberation Serif", serif;

  /* The drawings share these, so a thing has one color wherever it's shown. */
  --paper: light-dark(#fbf6ea, #191714);
  --ink: light-dark(#33291f, #efe6d6);
  --trees: light-dark(#5d8a4e, #55834b);
  --ridge: light-dark(#8b8078, #918880);
  --building: light-dark(#bd7d5c, #b07757);
  --radio: light-dark(#14689e, #6cbcf0);
  --roof: light-dark(#c33d1a, #ff8660);
  --plan-text: 44px;
}

html, body { background: var(--paper) }

.page { max-width: 84rem; margin-inline: auto; padding: 1rem clamp(0.75rem, 2vw, 1.5rem) 3rem }

.masthead { display: flex; flex-wrap: wrap; align-items: center; gap: 0.25rem 1rem; margin-bottom: 0.9rem }
.masthead hgroup { display: flex; flex: 1 20rem; flex-wrap: wrap; align-items: baseline; gap: 0 1rem }
.masthead h1 { font-size: 2rem }
.masthead p { margin: 0; color: var(--muted-foreground) }

.desk {
  display: grid;
  grid-template: "plan guide" auto "side guide" auto "rest guide" 1fr / minmax(0, 1fr) clamp(23rem, 34.5vw, 27.5rem);
  align-items: start;
  gap: 0.9rem;
}

.frame { border: 1px solid var(--border); border-radius: 12px; background: var(--card); overflow: hidden }
.plan { grid-area: plan }
.side { grid-area: side }
.guide { grid-area: guide }
.network { grid-area: rest }
.network tr { --row-background: var(--card) }
.guide, .network { padding: 1.25rem; --gap: 0.9rem }
h2 { font-family: var(--font-heading); font-size: 1.6rem; line-height: 1.15 }
h2:focus { outline: none }

/* The guide stays in sight while she tries the network's switches. */
@media screen and (min-width: 60.01rem) {
  .guide { position: sticky; top: 0.9rem; max-height: calc(100dvh - 1.8rem); overflow-y: auto }
}

@media screen and (max-width: 60rem) {
  .desk { grid-template: "plan" "side" "guide" "rest" / minmax(0, 1fr) }
  .desk.placing { grid-template-areas: "plan" "guide" "side" "rest" }
}

@media (max-width: 36rem) {
  :root { --plan-text: 84px; --pin-scale: 1.8 }

  /* Here they'd hide a corner of the valley, so they go under it. */
  .plan .zoomable-buttons { top: calc(100% + 0.6rem); bottom: auto }
}

@media print {
  :root { --paper: white }
  .screen-only, .guide button, .plan .zoomable-buttons { display: none }
  .page { padding: 0; print-color-adjust: exact }
  .desk { grid-template: "side side" auto "guide plan" auto / 24rem minmax(0, 1fr) }
}
