.lane { display: grid; grid-template-columns: 7.5rem minmax(0, 1fr); min-height: 2.25rem }
.track { position: relative; grid-column: 2 }

.name {
  display: grid;
  align-content: center;
  padding-inline-end: 0.5rem;
  font-size: 0.8125rem;
  line-height: 1.15;
  overflow-wrap: anywhere;
}

.name small { color: var(--muted-foreground); font-size: 0.6875rem; font-weight: 400 }
.member-0 .name, .member-1 .name { font-weight: 700 }

svg { position: absolute; left: 0; width: 100%; height: 100%; overflow: visible }
path { vector-effect: non-scaling-stroke }
.grid { stroke: var(--border) }
.lockouts { stroke: var(--lockout); stroke-dasharray: 3 3; opacity: 0.7 }

.axis { min-height: 1.5rem; overflow-x: clip }
.mark { position: absolute; inset-block: 0; padding-left: 0.25rem; border-left: 1px solid var(--border); color: var(--muted-foreground) }
.mark, .mark button { font-size: 0.75rem; white-space: nowrap }

.pin {
  display: inline-grid;
  place-content: center;
  width: 0.75rem;
  height: 0.75rem;
  min-height: 0;
  padding: 0;
  border: 1.5px solid var(--lockout);
  border-radius: 50%;
  background: var(--paper);
  color: var(--lockout);
  font-size: 0.6875rem;
  font-weight: 700;
}

.pin.explained { background: var(--lockout); color: var(--paper) }
.pin.mistake { border-color: var(--muted-foreground); border-radius: 2px; background: var(--desk); color: var(--muted-foreground) }
.track .pin { position: absolute; bottom: 0; width: 1.375rem; height: 1.375rem; translate: -50% }

/* The pins take turns on two rows, so that neighbors don't hide each other. */
.pins { min-height: 2.875rem }
.track .pin:nth-of-type(even) { bottom: 1.375rem }

.track .pin:nth-of-type(even)::after {
  content: "";
  position: absolute;
  top: 100%;
  left: 50%;
  height: 1.5rem;
  border-left: 1px dashed var(--lockout);
  pointer-events: none;
}

.track .pin:nth-of-type(odd) { z-index: 1 }
.track .pin:is(:hover, :focus-visible) { z-index: 2; scale: 1.15 }

.count { min-height: 7.5rem; margin-bottom: 0.25rem }
.counts { top: 1rem; height: calc(100% - 1rem); border-top: 1px solid var(--lockout); border-bottom: 1px solid var(--suspect) }
.counts path { fill: var(--suspect); stroke: var(--suspect); stroke-width: 0.75 }
.counts .locked, .legend .locked { fill: var(--lockout); stroke: none; background: var(--lockout); opacity: 0.2 }
.cross { color: var(--lockout); font-size: 1rem; font-weight: 700; line-height: 1 }
.track .cross { position: absolute; top: 0; translate: -50% }

.unchecked {
  position: absolute;
  inset: 1rem 0 0 auto;
  display: grid;
  place-content: center;
  overflow: hidden;
  background: var(--desk);
  color: var(--muted-foreground);
  font-size: 0.6875rem;
  writing-mode: vertical-rl;
}

.strip { position: absolute; top: 22%; height: 56% }
.awake { fill: var(--suspect); background: var(--suspect); opacity: 0.25 }
.attempts { stroke: var(--suspect); stroke-width: 2 }
.sign-ins { stroke: var(--good); stroke-width: 2 }
.off { background: repeating-linear-gradient(135deg, var(--muted-foreground) 0 1px, transparent 1px 5px) }

.legend { display: flex; flex-wrap: wrap; gap: 0.25rem 1rem; margin: 0; padding: 0; color: var(--muted-foreground); font-size: 0.75rem }
.legend li { display: flex; align-items: center; gap: 0.375rem; margin: 0 }
.chip-of { width: 1.25rem; height: 0.75rem }
.chip-of.attempt { width: 2px; background: var(--suspect) }

@media (max-width: 40rem) {
  .lane { grid-template-columns: 4.5rem minmax(0, 1fr) }
  .name { font-size: 0.75rem }
  .mark, .mark button { font-size: 0.625rem }
  .mark { padding-left: 1px }
}
