.verdict {
  --tone: var(--yes);
  display: flex;
  flex-wrap: wrap;
  align-items: center;
  gap: 0.75rem 1rem;
  min-height: 5.5rem;
  padding: 0.75rem 1.25rem;
  border: 1px solid color-mix(in srgb, var(--tone) 40%, transparent);
  border-radius: var(--panel-radius);
  background: color-mix(in srgb, var(--tone) 9%, var(--card));
}

.verdict.wrong { --tone: var(--no); }

.seal {
  display: grid;
  place-items: center;
  width: 2.75rem;
  height: 2.75rem;
  border-radius: 50%;
  background: var(--tone);
  color: var(--card);
  font-size: 1.4rem;
}

.finding { flex: 1 1 14rem; }
.finding h2 { margin: 0 0 0.15rem; color: var(--tone); font-size: 1.15rem; }
.finding p { margin: 0; }
.depends { font-weight: 600; }

.witness {
  display: flex;
  flex-wrap: wrap;
  gap: 1px;
  margin: 0;
  overflow: hidden;
  border: 1px solid var(--border);
  border-radius: 0.6rem;
  background: var(--border);
  text-align: center;
}

.witness div { flex: 1 0 auto; min-width: 5rem; padding: 0.35rem 0.6rem; background: var(--card); }
.witness dt { color: var(--muted-foreground); font: 0.75rem/1.6 var(--mono); }
.witness dd { margin: 0; }

/* The verdict stays in sight beside a tall tree, if the window can spare the room. */
@media (min-width: 60rem) and (min-height: 42rem) {
  .verdict { position: sticky; top: 0.5rem; z-index: 1; }
}

@media (max-width: 40rem) {
  .witness { flex: 1 1 100%; }
}
