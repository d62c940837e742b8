/* The two filters share their grid's rows, so that their trees and their SQL line up. */
.filter {
  display: grid;
  grid-row: span 3;
  grid-template: subgrid / minmax(0, 1fr);
  gap: 0;
}

.foot { display: flex; align-items: center; padding-right: 1rem; border-top: 1px solid var(--border); }
.sql { flex: 1; min-width: 0; padding: 0.25rem; }
.tools { display: flex; gap: 0.1rem; margin-left: auto; }
