@import "stet/look";

/* The build works out the page's colors from this one. `stet doc PAGE-PARTS.look` has the other settings, and the classes. */
@palette { color: #c2570c; gray: warm; buttons: ink }

/* The sign-in form sits in the beam of a lamp. */
.doorway {
  display: grid;
  align-items: center;
  min-height: 100dvh;
  padding: 1rem;
  background: radial-gradient(circle at 50% 45%, #8d6a3f, #3a2f27 24rem, #191513 48rem);
}
.refusal { max-width: 36rem; margin: 4rem auto; padding-inline: 1rem }
.sign-in { width: 100%; max-width: 24rem; margin-inline: auto }
.sign-in hgroup svg { width: 2.5rem; height: 2.5rem; color: var(--primary-text) }
.signed-out { visibility: hidden }
.sign-in-again { width: 26rem; border: 0; background: none; box-shadow: none }
.sign-in-again[open] { display: grid; gap: 1rem }
.sign-in-again > .row { order: -1 }
.sign-in-again::backdrop { background: var(--background) }
.shell .brand svg { background: #c2570c; color: #fff }
.account, .people { align-items: start }
.place-card > *, .callout > *, .people > *, dialog form > :is(p, ul) { margin-block: 0 }
.note { white-space: pre-line }

/* The drawing of the cave, with a narrower column beside it. */
.beside-map {
  display: grid;
  grid-template-columns: minmax(0, 1fr) var(--side, 12rem);
  gap: 1.5rem;
  align-items: start;
}
.survey { --side: 20rem }
.trip-sheet { --side: 23rem }

/* The survey's list indents without end, and scrolls sideways. Each level has a line, so that no row
   looks blank. A long name wraps, to fit in the list's frame. */
.survey .tree-row {
  --indent: calc(var(--depth) * .5rem);
  width: max-content;
  min-width: 100%;
  min-height: min-content;
  background-image: repeating-linear-gradient(to right, var(--border) 0 1px, transparent 0 .5rem);
  background-position: .875rem 0;
  background-size: var(--indent) 100%;
  background-repeat: no-repeat;
}
.survey .tree-arrow {
  width: 1.625rem;
  margin-inline-start: var(--indent);
  padding-inline-start: .375rem;
}
.survey .tree-label { max-width: 13rem; white-space: normal; overflow-wrap: anywhere }
.survey .tree-detail { margin-inline-start: auto }
.place-card { overflow-wrap: anywhere }

/* This keeps its sideways scroll bar, and the picked place's card, within reach. */
@media screen {
  .survey .tree { max-height: 70dvh }
}

/* The board */
.alarms { --gap: .5rem }
.alarm {
  display: flex;
  align-items: center;
  gap: .75rem;
  padding: .75rem 1rem;
  border-radius: var(--radius);
  background: #b42318;
  color: #fff;
}
.alarm p { flex: 1; max-width: none; margin: 0 }
.alarm svg, .alarm a { flex: none; color: inherit }
.alarms:empty { display: none }
.tally {
  display: grid;
  gap: 1rem;
  max-height: 32rem;
  margin: 0;
  align-self: stretch;
  align-content: space-between;
}
.tally > div { padding-inline-start: 1rem; border-inline-start: 3px solid var(--border) }
.tally dt { color: var(--muted-foreground); font-size: .875rem }
.tally dd {
  margin: 0;
  font-size: 2rem;
  font-weight: 650;
  line-height: 1.25;
  overflow-wrap: anywhere;
}
.tally dd span { white-space: nowrap }
.tally dd.muted { font-size: .875rem; font-weight: 400 }

/* The warnings on every screen. While there's one, it stays at the top in place of the header. */
.lookout {
  position: sticky;
  top: 0;
  z-index: 30;
  background: var(--background);
  anchor-name: --lookout;
}
.outage .alert { max-width: none; margin: 0; border-radius: 0 }
.strip { padding-block: .5rem; border-radius: 0; font-weight: 600 }
.strip > div { flex: 1; min-width: 0 }

/* A long list of names scrolls, and leaves the screen its room. */
.strip span {
  display: inline-block;
  max-height: 8dvh;
  overflow-y: auto;
  overflow-wrap: anywhere;
  vertical-align: bottom;
}

/* Neither the header, a dialog nor a field that gets the focus goes where the warnings are. */
@media screen {
  :root:has(.strip, .outage) { scroll-padding-top: 25dvh }
  .lookout:has(.strip, .outage) ~ .shell > header { position: relative }
  .lookout:has(.strip, .outage) ~ .shell dialog:modal {
    top: anchor-size(--lookout height);
    max-height: calc(100dvh - anchor-size(--lookout height) - 2rem);
  }
}

/* A party's card */
.parties {
  display: grid;
  grid-template-columns: repeat(auto-fill, minmax(min(100%, 21rem), 1fr));
  gap: 1rem;
}
.party {
  display: flex;
  flex-direction: column;
  gap: .75rem;
  border-top: 4px solid var(--border);
  overflow-wrap: anywhere;
}
.party.is-underground { border-top-color: #2ea3dd }
.party.in-trouble { border-color: #d92d20 }
.party > * { margin: 0 }
.party h3 a { color: inherit; text-decoration-color: var(--border) }
.party h3 { margin: 0; font-size: 1.15rem }
.facts, .rope-list { margin: 0; padding: 0; list-style: none }
.facts li { display: flex; gap: .5rem; margin: 0; padding-block: .1rem }
.facts svg { flex: none; margin-top: .2em; color: var(--muted-foreground) }
.rope-list li {
  display: flex;
  flex-wrap: wrap;
  align-items: center;
  gap: .25rem .5rem;
  margin: 0;
  padding-block: .5rem;
  border-top: 1px solid var(--border);
}

/* Laying out twenty lists of 60 ropes would be most of the board's time, so each waits to be seen. */
@media screen {
  .rope-list.long { content-visibility: auto; contain-intrinsic-height: auto 100rem }
}
.rope-name { flex: 1; font-weight: 550 }
.rope-name small, .remark small { color: var(--muted-foreground); font-weight: 400 }
.remark {
  display: flex;
  flex-basis: 100%;
  align-items: center;
  justify-content: space-between;
  gap: .5rem;
}
.remark button { flex: none }
.party .actions { margin-top: auto }
.remark:empty, .actions:empty { display: none }
.decision { display: grid; grid-template-columns: minmax(0, 1fr); gap: inherit }
.decision > :is(p, ul) { margin-block: 0 }
.briefing {
  padding: .75rem 1rem .75rem 2rem;
  border-radius: var(--radius);
  background: var(--muted);
  font-weight: 550;
}
.rope-questions { --gap: .5rem }
.rope-questions fieldset {
  margin-block: .25rem;
  padding-inline-start: .75rem;
  border-inline-start: 3px solid var(--border);
}

/* A trip sheet */
.sheet-heading { overflow-wrap: anywhere }
.sheet-heading small { color: inherit; font-size: 1.15rem }
.directions { margin: 0; padding-inline-start: 2.75em; overflow-wrap: anywhere }
.directions li { margin-block: 0 .5rem; break-inside: avoid }
.callout dl {
  display: grid;
  align-items: baseline;
  grid-template-columns: auto 1fr;
  gap: .25rem 1rem;
  margin: 0;
  overflow-wrap: anywhere;
}
.callout dd { margin: 0 }

/* Tables */
.below { display: block; color: var(--muted-foreground) }
.reports { --gap: .25rem; justify-content: end; padding-block: .25rem }
.badge.needed { background: light-dark(#dcf1fc, #12384b); color: light-dark(#075985, #9adfff) }

/* Planning a trip */
form:has(.planner) { max-width: none }
.planner {
  display: grid;
  grid-template-columns: 20rem minmax(0, 1fr);
  gap: 1.5rem;
  align-items: start;
}
.companions { --gap: .375rem }
.destinations { display: grid; gap: .375rem; min-width: 0 }
.destinations > * { margin: 0 }
.destination { flex: 1; overflow-wrap: anywhere }
.rope-choices {
  display: grid;
  grid-template-columns: repeat(auto-fill, minmax(16rem, 1fr));
  gap: 1rem;
}
.rope-choices .card { display: flex; flex-direction: column; gap: .375rem; padding: 1rem }
.rope-choices .card > * { flex: none; margin: 0 }
.verdict { --gap: .5rem }
.verdict .alert { max-width: none }

@media (max-width: 56rem) {
  .planner, .beside-map { grid-template-columns: minmax(0, 1fr) }
  .tally { grid-template-columns: 1fr 1fr; max-height: none }
  .tally dd { font-size: 1.5rem }
}

@media print {
  .screen-only, .party button, .party .actions { display: none }
}
