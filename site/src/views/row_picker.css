.axis { display: flex; flex-wrap: wrap; gap: 0.3rem 0.5rem; }
.axis p { flex: 1 1 16rem; align-self: center; margin: 0; }
.name { display: grid; align-content: start; min-width: 5.5rem; padding-right: 0.4rem; font: 600 0.9rem/1.4 var(--mono); }
small { color: var(--muted-foreground); font: 0.72rem/1.4 var(--font-sans); }

.stops { display: flex; flex: 1 1 16rem; flex-wrap: wrap; row-gap: 0.4rem; }

.stop {
  position: relative;
  display: grid;
  flex: 1 0 auto;
  justify-content: center;
  justify-items: center;
  gap: 0.1rem;
  width: auto;
  min-width: 3rem;
  padding: 0 0.3rem;
  background: none;
  cursor: pointer;
}

/* NULL isn't a number, so it stands apart from the line. Texts have no order, and so no line. */
.stop.zone-missing { flex: none; margin-right: 0.6rem; }

.stop:not(.zone-missing, .zone-named, .zone-unnamed)::before {
  content: "";
  position: absolute;
  inset: calc(0.9rem - 1px) 0 auto;
  border-top: 2px solid var(--border);
}

.pill {
  position: relative;
  min-width: 2.3rem;
  padding: 0 0.5rem;
  border: 2px solid var(--border);
  border-radius: 1rem;
  background: var(--card);
  line-height: 1.55rem;
  text-align: center;
}

.zone-on .pill, .zone-named .pill { border-color: var(--foreground); }
.zone-missing .pill { border: 2px dashed var(--unknown); }
.stop:hover .pill { background: var(--selected); }

.stop[aria-pressed=true] .pill {
  --unknown: currentColor;
  border: 2px solid var(--primary);
  background: var(--primary);
  color: var(--primary-foreground);
}
