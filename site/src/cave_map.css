/* A cave is dark whatever the page's theme, so the drawing has colors of its own. */
figure {
  margin: 0;
  overflow: hidden;
  border-radius: var(--radius);
  background: #231e1b;
  print-color-adjust: exact;
}
.cave {
  display: block;
  width: 100%;
  height: auto;
  min-height: 13rem;
  background: #231e1b;
  font-size: 16px;
}

/* A finger on the drawing pans it, so a tall cave has to leave room for scrolling the page. */
@media screen and (max-width: 56rem), screen and (max-height: 30rem) {
  .cave { max-height: 55svh }
}

/* The cave runs down to the right, so the buttons go in the corner that's usually solid rock. */
figure :global(.zoomable-buttons) { right: auto; left: .5rem }

/* Paper can't be panned, so it gets the whole cave. */
@media print {
  .cave { max-height: 16cm }
  figure :global(.zoomable-buttons) { display: none }
  figure :global(.zoomable-picture) { scale: none !important; translate: none !important }
}

.sky { fill: light-dark(#d7e6ee, #2b3a47) }
.turf { fill: #6b8a45 }

.passage { fill: none; stroke: #4b423b; stroke-width: 16; stroke-linejoin: round }
.passage.lit { stroke: #73593a }
.place ellipse { fill: #4b423b }
.place.lit ellipse { fill: #73593a }
.place text { fill: #e9e0d6; text-anchor: middle }
.place.lit text { fill: #fff; font-weight: 600 }

.is-rigged { --rope: #e9e0d6 }
.is-needed { --rope: #6fd0ff }
.is-leaving { --rope: #ffb43d }
.is-missing { --rope: #ff8a80 }
.rope line { stroke: var(--rope); stroke-width: 3; stroke-linecap: round }
.rope.is-needed line { stroke-width: 5 }
.rope.is-leaving line { stroke-width: 4; stroke-dasharray: 9 7 }
.rope.is-missing line { stroke-dasharray: 0 8 }
.rope circle { fill: #231e1b; stroke: var(--rope); stroke-width: 2.5 }
.rope .name { fill: var(--rope); font-style: italic }
.rope .length { fill: #b0a497; font-size: 14px }

.pin text { font-size: 14px; font-weight: 600; text-anchor: middle; fill: #10222c }
.pin.is-underground rect { fill: #6fd0ff }
.pin.is-alarm rect { fill: #d92d20 }
.pin.is-alarm text { fill: #fff }
.pin.is-waiting rect { fill: #231e1b; stroke: #b0a497; stroke-dasharray: 3 3 }
.pin.is-waiting text { fill: #e9e0d6; font-weight: 400 }

figcaption {
  display: flex; flex-wrap: wrap; gap: .25rem 1.5rem; margin: 0; padding: .6rem 1rem;
  border-top: 1px solid #3a332e; color: #cfc5ba; font-size: .8rem;
}
.key::before {
  content: ""; display: inline-block; width: 1.4rem; margin-inline-end: .5rem;
  border-top: 3px solid var(--rope); vertical-align: middle;
}
.key.is-needed::before { border-top-width: 5px }
.key.is-leaving::before { border-top-style: dashed }
.key.is-missing::before { border-top-style: dotted }
