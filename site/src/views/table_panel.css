.own-table { display: flex; flex-wrap: wrap; align-items: center; gap: 0.5rem 1.5rem; padding: 0.6rem 1rem; }
.own-table > h2 { margin: 0; font-size: 1rem; }
.own-table > button { margin-left: auto; }

dl { display: flex; flex: 1 1 16rem; flex-wrap: wrap; gap: 0.4rem 1.75rem; margin: 0; }
dt { color: var(--foreground); font: 600 0.9rem/1.4 var(--mono); }
dd { margin: 0; color: var(--muted-foreground); font-size: 0.78rem; }

.table-editor { width: min(52rem, 94vw); max-width: none; }
form { max-width: none; }
p { margin: 0; overflow-wrap: anywhere; }
footer { flex-wrap: wrap; }
#add-column { margin-right: auto; }

.column { display: grid; grid-template-columns: 1.4fr 1.3fr 1fr 1fr auto auto; align-items: end; gap: 0.5rem; }
.column label { min-width: 0; }
.column :is(input:not([type=checkbox]), select) { width: 100%; min-width: 0; }
.required { grid-column: -3; margin-bottom: 0.4rem; white-space: nowrap; }
.remove { grid-column: -2; justify-self: end; }

@media (max-width: 48rem) {
  .column { grid-template-columns: 1fr 1fr; padding-bottom: 0.5rem; border-bottom: 1px solid var(--border); }
}
