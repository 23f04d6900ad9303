@import "stet/look";

@palette { color: #b8482a; gray: warm }

:root {
  --font-heading: "Iowan Old Style", "Palatino Linotype", Palatino, Georgia, "Liberation Serif", serif;

  /* The drawings share these, so a thing has one color wherever it's shown. */
  --paper: light-dark(#fbf6ea, #191714);
  --ink: light-dark(#33291f, #efe6d6);
  --trees: light-dark(#5d8a4e, #55834b);
  --ridge: light-dark(#8b8078, #918880);
  --building: light-dark(#bd7d5c, #b07757);
  --radio: light-dark(#14689e, #6cbcf0);
  --roof: light-dark(#c33d1a, #ff8660);
  --plan-text: 44px;
}

body { background: var(--paper) }
