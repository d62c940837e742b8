/* The two filters share their grid's rows, so that their trees and their SQL line up. */
.filter {
  display: grid;
  grid-row: span 3;
  grid-template: subgrid / minmax(0, 1fr);
  gap: 0;
}

.sql { padding: 0.25rem; border-top: 1px solid var(--border); }
.tools { display: flex; gap: 0.1rem; margin-left: auto; }
