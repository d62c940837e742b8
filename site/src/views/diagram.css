.diagram {
  --wire: 2px;
  --reach: 0.7rem;
  --row: 2.6rem;
  --row-gap: 0.3rem;
  position: relative;
  display: grid;
  align-items: center;
  min-height: 11rem;
  padding: 0.5rem 0.75rem 1.6rem;
  background: radial-gradient(var(--border) 1px, transparent 1px) 0 0 / 16px 16px;
}

.room { container-type: inline-size; overflow-x: auto; }
.circuit { width: fit-content; margin-inline: auto; font-size: 0.875rem; }

.tip {
  position: absolute;
  inset: auto 0 0.35rem;
  margin: 0;
  color: var(--muted-foreground);
  font-size: 0.75rem;
  text-align: center;
}

.node { position: relative; padding-block: var(--row-gap); }

.test, .gate {
  display: flex;
  flex: none;
  align-items: center;
  gap: 0.3rem;
  width: max-content;
  min-height: var(--row);
  padding: 0.2rem 0.35rem;
  border: var(--wire) var(--line) var(--tone);
  border-radius: 0.7rem;
  background: var(--card);
  transition: border-color 0.2s, background-color 0.2s;
}

/* A test that's too long for its room goes on to another line, with its mark and menu together. */
.test { flex: initial; flex-wrap: wrap; width: fit-content; }
.tail { display: flex; align-items: center; gap: inherit; margin-left: auto; }

.gate { background: color-mix(in srgb, var(--tone) 10%, var(--card)); }
.caption { padding: 0 0.4rem; font: 0.85rem/1.8rem var(--mono); }
.gate .caption { font-weight: 700; }

/* A part's own wire (::before) has its own color, and the trunk (::after) has its gate's. */
.parts {
  --trunk: var(--wire) var(--line) var(--tone);
  position: relative;
  margin-left: var(--reach);
}

.parts > .node { --joint: calc(var(--row) / 2 + var(--row-gap)); padding-left: var(--reach); }
.parts > .node::before, .parts > .node::after { content: ""; position: absolute; left: 0; }

.parts > .node::before {
  top: calc(var(--joint) - var(--wire) / 2);
  width: var(--reach);
  border-top: var(--wire) var(--line) var(--tone);
}

.parts > .node::after { top: 0; bottom: 0; border-left: var(--trunk); }
.parts > .node:last-child::after { bottom: calc(100% - var(--joint)); }

/* On a phone, the exercises' deepest tests fit only with shorter wires and less space. */
@media (max-width: 30rem) {
  .diagram { --reach: 0.45rem; padding-inline: 0.3rem; }
  .test { gap: 0.15rem; padding-inline: 0.25rem; }
}

/* Given the room, a tree branches from left to right. Otherwise it's an outline. */
@container (min-width: 1em) {
  .circuit .node { --joint: 50%; display: flex; align-items: center; }
  .circuit .gate { flex-direction: column; gap: 0; padding: 0.1rem 0.2rem 0.25rem; }
  .circuit .parts > .node:first-child::after { top: 50%; }

  .circuit .parts::before {
    content: "";
    position: absolute;
    top: calc(50% - var(--wire) / 2);
    right: 100%;
    width: var(--reach);
    border-top: var(--trunk);
  }
}
