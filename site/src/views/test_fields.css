select, input {
  field-sizing: content;
  width: auto;
  height: 1.8rem;
  min-height: 0;
  padding: 0 0.35rem;
  border-color: transparent;
  border-radius: 0.4rem;
  background-color: var(--secondary);
  box-shadow: none;
  font: 0.85rem var(--mono);
}

/* The look draws the arrow as two strokes, which are moved in and made smaller here. */
select {
  padding-right: 1.1rem;
  background-position: right 9px center, right 5px center;
  background-size: 4px 4px;
}

input { min-width: 2.4rem; max-width: 13rem; text-align: center; }
select:hover, input:hover { border-color: var(--input); }
