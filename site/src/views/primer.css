.primer { width: min(50rem, 94vw); max-width: none; }
h2 { outline: none; }
h3 { margin: 0 0 0.3rem; }
ol { display: grid; gap: 0.7rem; margin: 1rem 0; padding-left: 1.2rem; }
footer { display: flex; justify-content: end; margin-top: 1rem; }

.truth-tables { display: flex; flex-wrap: wrap; gap: 0.75rem 1.5rem; margin-block: 0.6rem; }
table { width: auto; margin: 0; }
tr, th, td { height: auto; border: 0; }
th, td { padding: 0.15rem; text-align: center; }
th { color: var(--muted-foreground); font: 600 0.8rem var(--mono); }
.operation { color: var(--foreground); font-weight: 700; }
