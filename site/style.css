@import "stet/look";

@palette { color: #5146d9 }

:root {
  --yes: light-dark(#0b7a4b, #52d399);
  --no: light-dark(#c22a48, #ff8399);
  --unknown: light-dark(#9a6200, #f5bd4f);
  --mono: ui-monospace, "SF Mono", Menlo, Consolas, "DejaVu Sans Mono", monospace;
  --panel-radius: 0.9rem;
}

html, body { background: light-dark(#f5f4fa, #121118); }

/* A control that gets the focus shouldn't scroll to under the verdict. */
html { scroll-padding-top: 7rem; }

/* Unknown is dashed as well as amber, and every mark has its word, so none relies on color. */
.is-yes { --tone: var(--yes); --line: solid; }
.is-no { --tone: var(--no); --line: solid; }
.is-unknown { --tone: var(--unknown); --line: dashed; }

.truth {
  display: inline-block;
  min-width: 3.6rem;
  padding: 0 0.25rem;
  border-radius: 0.35rem;
  background: var(--tone);
  color: var(--card);
  font: 700 0.68rem/1.3rem var(--mono);
  text-align: center;
  vertical-align: 0.08em;
  transition: background-color 0.2s;
}

/* Spaces in a text count, so they're all shown. */
.value { font-family: var(--mono); font-weight: 600; white-space: pre; }
.value.null { color: var(--unknown); font-style: italic; }

.lab { max-width: 90rem; margin-inline: auto; padding: 1rem clamp(0.6rem, 2vw, 1.5rem) 3rem; }
.workbench { display: grid; grid-template-columns: minmax(0, 1fr); gap: 1rem; padding-top: 0.9rem; }

.masthead { display: flex; flex-wrap: wrap; align-items: center; gap: 0.25rem 0.75rem; margin-bottom: 0.75rem; }
.masthead h1 { margin: 0; font-size: 1.25rem; }
.masthead p { flex: 1 1 20rem; margin: 0; }
.masthead .extras { display: flex; }

.logo { display: flex; gap: 3px; }
.logo i { width: 0.8rem; height: 0.8rem; border: 2px var(--line) var(--tone); border-radius: 50%; }
.logo i:not(.is-unknown) { background: var(--tone); }

.pair { display: grid; grid-template-columns: repeat(auto-fit, minmax(min(28rem, 100%), 1fr)); gap: 1rem; }
.pile { display: grid; grid-template: auto 1fr / minmax(0, 1fr); gap: 1rem; }

.panel { min-width: 0; border: 1px solid var(--border); border-radius: var(--panel-radius); background: var(--card); }
.panel > header { display: flex; flex-wrap: wrap; align-items: center; gap: 0.25rem 0.6rem; min-height: 3.1rem; padding: 0.4rem 1rem; border-bottom: 1px solid var(--border); }
.panel > header h2 { margin: 0; font-size: 1rem; }
.panel-body { display: grid; grid-template-columns: minmax(0, 1fr); gap: 0.9rem; padding: 1rem; }
.panel-body > p { margin: 0; }

@media (prefers-reduced-motion: reduce) {
  .lab * { transition: none !important; animation: none !important; }
}
