/* What each kind of day looks like. Each has a pattern or a shape as well as a color. */
.kind-kept { background: light-dark(#5fae8b, #2f8060) }
.kind-broken {
  background: repeating-linear-gradient(90deg, #0003 0 1px, #0000 1px 4px) light-dark(#d0312d, #ef5350);
}
.kind-unknown {
  background: radial-gradient(#fffa 1px, #0000 1.3px) 0 0 / 5px 5px light-dark(#8f8ad6, #7771c4);
}
.kind-unanswered { background: repeating-linear-gradient(135deg, #f2a71b 0 4px, #fbd98d 4px 7px) }
.kind-unowned {
  background: repeating-linear-gradient(45deg, #0000 0 4px, #8889 4px 6px) light-dark(#1d2433, #f1f3f8);
}
.kind-upcoming { background: light-dark(#d5dce8, #39445a) }
.kind-vacant { outline: 1.5px dashed var(--muted-foreground); outline-offset: -1.5px }
.swatch {
  display: inline-block;
  flex: none;
  width: 0.85rem;
  height: 0.85rem;
  margin-right: 0.45rem;
  border-radius: 3px;
  vertical-align: -0.1rem;
}
.swatch, .mark { print-color-adjust: exact }
.kind-label { white-space: nowrap }
.legend {
  display: flex;
  flex-wrap: wrap;
  gap: 0.35rem 1.1rem;
  margin: 0;
  padding: 0;
  list-style: none;
  font-size: 0.85em;
  color: var(--muted-foreground);
}

/* A chart is made of lanes, each with a name, a track and notes. */
.chart { --lane-columns: minmax(10rem, 16rem) 1fr 8.5rem }
.chart h2 {
  margin: 1.1rem 0 0.3rem;
  font-size: 0.8rem;
  letter-spacing: 0.05em;
  text-transform: uppercase;
  color: var(--muted-foreground);
}
.lane {
  display: grid;
  grid-template-columns: var(--lane-columns);
  align-items: center;
  gap: 0.4rem 1rem;
  padding-block: 0.6rem;
}
h2 + .lane, .lane + .lane { border-top: 1px solid var(--border) }
.lane-name { display: grid; min-width: 0; overflow-wrap: anywhere; line-height: 1.35 }
.lane-name a { color: inherit; font-weight: 600; text-decoration: none }
.lane-name a:hover { text-decoration: underline }
.lane-name small { color: var(--muted-foreground) }
.lane-notes { display: flex; flex-wrap: wrap; justify-content: end; gap: 0.25rem }
.badge.reworded { max-width: 100%; white-space: normal }
.axis-lane {
  position: sticky;
  top: var(--look-bars);
  z-index: 1;
  padding-bottom: 0;
  background: var(--card);
}
.axis-lane + h2 { margin-top: 0.4rem }
.axis {
  grid-column: 2;
  position: relative;
  height: 2.4rem;
  font-size: 0.78rem;
  color: var(--muted-foreground);
}
.axis > span { position: absolute; padding-left: 0.3rem; white-space: nowrap }
.tick { bottom: 0; border-left: 1px solid var(--border) }
.today-label {
  top: 0;
  border-left: 2px solid var(--primary);
  color: var(--primary-text);
  font-weight: 600;
}
.track { position: relative; isolation: isolate; height: 1.6rem }
.mark { position: absolute; inset-block: 0; min-width: 3px; box-shadow: -1px 0 var(--card) }
.mark:hover { filter: brightness(1.1) }
.today-line {
  position: absolute;
  inset-block: -0.4rem;
  border-left: 2px solid var(--primary);
  pointer-events: none;
}
.picked-line {
  position: absolute;
  inset-block: -0.2rem;
  z-index: 3;
  border-left: 2px dotted var(--foreground);
  pointer-events: none;
}

/* One promise's chart has a lane for each owner. */
.one-promise { --lane-columns: minmax(8rem, 12rem) 1fr }
.joined .track { height: 2.25rem }
.owner-lane .track { height: 0.85rem; margin-block: 3px }
.owner-lane .mark.pin { inset-block: 0 }
.held { inset-block: 0.25rem; border-radius: 2px; background: var(--primary) }

/* Gaps stick out above the track and breaches below it, so that neighbors can't hide each other. */
.pin:not(.kind-kept, .kind-upcoming) { z-index: 1; min-width: 4px; border-radius: 2px }
.pin.kind-unanswered { top: -0.35rem; background: #f2a71b }
.pin.kind-unowned {
  top: -0.55rem;
  bottom: 0.5rem;
  z-index: 2;
  background: light-dark(#1d2433, #f1f3f8);
}
.pin.kind-broken { bottom: -0.4rem }

@media (width < 48rem) {
  .chart { --lane-columns: 1fr }
  .axis-lane { position: static }
  .axis { grid-column: 1 }
  .today-label {
    translate: -100%;
    padding-right: 0.3rem;
    border-left: 0;
    border-right: 2px solid var(--primary);
  }
  .lane-notes { justify-content: start }
}
