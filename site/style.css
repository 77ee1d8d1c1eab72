@import "stet/look";
@import "./timeline.css";

/* The build works out the page's colors from this one. */
@palette { color: #27497c }

/* Signing in */
.sign-in { width: 100%; max-width: 24rem; margin-inline: auto }
.welcome {
  display: grid;
  justify-items: center;
  gap: 0.75rem;
  max-width: 24rem;
  margin: 5vh auto 1.5rem;
  text-align: center;
}
.welcome > h1, .welcome > p { margin: 0 }
.welcome svg { width: 2.5rem; height: 2.5rem; color: var(--primary-text) }
.motif {
  display: grid;
  grid-template-columns: 9fr 1fr 2fr 6fr;
  gap: 1px;
  width: 100%;
  height: 1.1rem;
  margin-top: 0.5rem;
}
.signed-out { visibility: hidden }
.sign-in-again { width: 26rem; border: 0; background: none; box-shadow: none }
.sign-in-again[open] { display: grid; gap: 1rem }
.sign-in-again > .row { order: -1 }
.sign-in-again::backdrop { background: var(--background) }

/* Forms */
.short-form { max-width: 28rem }
.short-form > p { margin: 0 }
.picker { display: grid; gap: 0.4rem }
.picker input { width: 100% }
.fields { display: grid; grid-template-columns: repeat(auto-fit, minmax(9rem, 1fr)); gap: 1rem }
label.inline {
  display: flex;
  align-items: center;
  gap: 0.5rem;
  font-weight: 400;
  white-space: nowrap;
}
dialog.roomy { width: 38rem }

/* Parts of several screens */
.prose { white-space: pre-line; overflow-wrap: anywhere }
blockquote.prose {
  max-width: 52rem;
  margin-bottom: 1.5rem;
  padding-left: 1rem;
  border-left: 3px solid var(--border);
  font: 1.05rem/1.5 Georgia, serif;
}
.banner { display: flex; flex-wrap: wrap; align-items: center; gap: 0.4rem 1rem }
dialog blockquote.prose { margin-bottom: 1.25rem; font-size: 0.95rem }
nav .badge { background: #f2a71b; color: #241700; font-weight: 600 }
.list:empty { display: none }
.stats { margin-bottom: 1.25rem }
.toolbar > input { flex: 1 1 14rem; max-width: 22rem }
.stats dt { gap: 0 }

@media (width < 48rem) {
  .stats { row-gap: 0.75rem }
  .stats > div:not(:first-child) > dd:first-of-type { font-size: 1.15rem }
}

/* An administrator's links leave a tablet's header no room for a name. */
@media (width < 60rem) {
  .shell > header .wide-only { display: none }
}

/* One promise */
.aside { --gap: 2rem; flex: 1 1 20rem }
.statements { flex: 2 1 28rem }
.aside > section { padding-top: 0.8rem; border-top: 2px solid var(--foreground) }
.statement { display: grid; gap: 0.25rem }
.statement p, .history p { margin: 0 }
.statement .kind-label { min-width: 5.5rem; font-weight: 600 }
.withdrawn > .row > * { color: var(--muted-foreground); text-decoration: line-through }
.withdrawn .swatch { opacity: 0.35 }
.remark { font-size: 0.92em; color: light-dark(#8a4b00, #f5c26b) }

/* Handing over all of someone's promises */
.handover > p, .moves { margin: 0 }
.moves { max-height: 45dvh; overflow-y: auto }
.moves small { white-space: normal }
.moves > li > * { flex: 1; overflow-wrap: anywhere }
.moves > li > span { text-align: end }

/* Checking in */
.verdicts {
  display: grid;
  grid-template-columns: repeat(auto-fit, minmax(9.5rem, 1fr));
  gap: 0.5rem;
}
.verdicts > label {
  align-items: start;
  margin: 0;
  padding: 0.7rem;
  border: 1px solid var(--border);
  border-radius: var(--radius);
  cursor: pointer;
}
.verdicts > label:has(:checked) {
  border-color: var(--primary);
  box-shadow: 0 0 0 1px var(--primary);
}
.verdicts > label > span { display: grid; gap: 0.15rem }
.verdicts .field-error { grid-column: 1 / -1 }
.duty > header { flex-wrap: wrap }
.duty > header > button { flex: none }
.duty > header > .lane-name { flex: 1 1 15rem }
.duty > div { margin-block: 0 0.75rem }
.duty .lane-name a { font-size: 1.1rem }
.urgency { margin: 0.35rem 0 0; font-size: 0.92em }
.urgency .badge { margin-left: 0.25rem; vertical-align: baseline }

/* Gaps */
.awaited { display: flex; flex-wrap: wrap; gap: 0.75rem; padding: 0; list-style: none }
.awaited li {
  display: flex;
  flex: 0 1 23rem;
  align-items: center;
  gap: 0.7rem;
  margin: 0;
  padding: 0.6rem 0.8rem;
  border: 1px solid var(--border);
  border-radius: var(--radius);
}
.awaited .lane-name { flex: 1 }
