.trail { margin: 0; padding: 0; list-style: none; }
li { position: relative; display: flex; gap: 0.7rem; margin: 0; }
li:not(:last-child) { padding-bottom: 0.8rem; }

li:not(:last-child)::before {
  content: "";
  position: absolute;
  inset: 1.4rem auto 0 calc(0.7rem - 1px);
  border-left: 2px solid var(--border);
}

.bead {
  display: grid;
  flex: none;
  place-items: center;
  width: 1.4rem;
  height: 1.4rem;
  border-radius: 50%;
  background: var(--tone);
  color: var(--card);
  font-size: 0.75rem;
}

small { margin-left: 0.5rem; color: var(--tone); white-space: nowrap; }
li p { margin: 0; color: var(--muted-foreground); font: 0.8rem/1.5 var(--mono); }
li p, strong { white-space: pre-wrap; overflow-wrap: anywhere; }
