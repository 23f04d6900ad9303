path { fill: none; stroke-linejoin: round; stroke-linecap: round }

.floor { fill: light-dark(#e7f0d6, #1d2a22) }

/* Each contour tints all that's inside it, so the ground gets warmer as it rises. */
.contour {
  fill: light-dark(#dba35e16, #a8834a14);
  fill-rule: evenodd;
  stroke: light-dark(#9a6b3348, #d9b37a30);
  stroke-width: 2;
}
.contour.major { stroke-width: 5 }

.river { stroke: light-dark(#8cbfd9, #39657f); stroke-width: 18 }
.road-edge { stroke: light-dark(#b9a583, #151a16); stroke-width: 15 }
.road { stroke: light-dark(#fffaf0, #5c5c50); stroke-width: 9 }

.woods, .ridges, .buildings { stroke: var(--paper); stroke-width: 2 }
.woods { fill: var(--trees) }
.ridges { fill: var(--ridge) }
.buildings { fill: var(--building) }

.margin-notes path { stroke: var(--ink); stroke-width: 5 }
.margin-notes text { fill: var(--ink); font-size: var(--plan-text); text-anchor: middle }
