.opener {
  gap: 0.1rem;
  height: 1.8rem;
  min-height: 0;
  padding: 0 0.3rem;
  color: var(--foreground);
  font: 700 0.85rem var(--mono);
}

.heading {
  display: flex;
  align-items: center;
  gap: 0.35rem;
  padding: 0.4rem 0.5rem 0.2rem;
  color: var(--muted-foreground);
  font-size: 0.72rem;
  font-weight: 700;
  letter-spacing: 0.05em;
  text-transform: uppercase;
}

.heading.safe { color: var(--yes); }
.heading:not(:first-child) { margin-top: 0.3rem; border-top: 1px solid var(--border); }

.offer { display: grid; max-width: min(26rem, 80vw); padding-block: 0.2rem; white-space: pre-wrap; }
.offer small { color: var(--muted-foreground); font: 0.72rem/1.4 var(--mono); }
