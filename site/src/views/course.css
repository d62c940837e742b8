.medal {
  display: inline-grid;
  place-items: center;
  width: 1.35rem;
  height: 1.35rem;
  border-radius: 50%;
  background: var(--accent);
  font-size: 0.72rem;
  font-weight: 700;
}

/* A tab that's scrolled into sight shows a little of its neighbor, so that the row is seen to go on. */
:global([role=tab]) { scroll-margin-inline: 2.5rem; }

:global([aria-selected=true]) .medal { background: var(--primary); color: var(--primary-foreground); }
:global([role=tab]) .medal.solved { background: var(--yes); color: var(--card); animation: pop 0.4s; }

@keyframes pop { 50% { scale: 1.35; } }

.brief { display: flex; flex-wrap: wrap; align-items: center; gap: 0.6rem 1.5rem; min-height: 5rem; outline: none; }
.task, .aside { flex: 1 1 28rem; }
.story { margin: 0; font-size: 1.02rem; line-height: 1.45; }

.goals { display: flex; flex-wrap: wrap; gap: 0.2rem 1rem; margin: 0.4rem 0 0; padding: 0; list-style: none; }
.goals li { display: flex; align-items: center; gap: 0.3rem; margin: 0; color: var(--muted-foreground); font-weight: 600; }
.goals span { display: flex; }
.goals .met { color: var(--yes); }

.aside { display: flex; flex-wrap: wrap; align-items: center; justify-content: end; gap: 0.5rem; }

.note {
  flex: 1 1 20rem;
  margin: 0;
  padding: 0.5rem 0.8rem;
  border-radius: 0.6rem;
  background: var(--card);
  box-shadow: 0 0 0 1px var(--border);
}

.lesson { box-shadow: 0 0 0 2px var(--yes); }
.lesson strong { color: var(--yes); }
