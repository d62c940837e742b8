.layers { display: flex; flex-wrap: wrap; justify-content: safe center; gap: 0.75rem 1.25rem; padding: 4px; overflow-x: auto; }
figure { margin: 0; font: 0.72rem var(--mono); }

figcaption {
  margin: 0 0 0.15rem;
  padding: 0.15rem;
  border-radius: 0.3rem;
  background: var(--secondary);
  color: var(--foreground);
  font: inherit;
  text-align: center;
}

@media (min-width: 40rem) {
  .roomy .layer { zoom: 1.6; }
}

.layer { display: table; border-spacing: 4px; }
.line { display: table-row; }
.line > span { display: table-cell; text-align: center; vertical-align: middle; white-space: nowrap; }
.line > .top-label { padding-inline: 0.35rem; }
.line > .side-label { padding-right: 0.2rem; text-align: right; }

.tile {
  display: flex;
  gap: 0;
  width: 2.3rem;
  min-height: 0;
  margin-inline: auto;
  padding: 0;
  overflow: hidden;
  border-radius: 0.35rem;
}

button.tile { cursor: pointer; }
button.tile:hover { outline: 2px solid var(--input); }
button.tile[aria-pressed=true] { outline: 3px solid var(--ring); outline-offset: 1px; }

.half {
  flex: 1;
  background: color-mix(in srgb, var(--tone) 13%, var(--card));
  color: var(--tone);
  font: 700 0.7rem/1.5rem var(--mono);
  text-align: center;
  transition: background-color 0.2s;
}

.counterexample .half { background: var(--tone); color: var(--card); }

.legend { display: flex; flex-wrap: wrap; justify-content: center; gap: 0.4rem 1.2rem; font-size: 0.8rem; }
.legend > span { display: flex; align-items: center; gap: 0.4rem; }
