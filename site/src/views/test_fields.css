select, input {
  field-sizing: content;
  width: auto;
  height: 1.8rem;
  min-height: 0;
  padding: 0 0.35rem;
  border-color: transparent;
  border-radius: 0.4rem;
  background-color: var(--secondary);
  box-shadow: none;
  font: 0.85rem var(--mono);
}

/* The look draws the arrow as two strokes, which are moved in and made smaller here. */
select {
  padding-right: 1.1rem;
  background-position: right 9px center, right 5px center;
  background-size: 4px 4px;
}

.constant { display: grid; }
input, .constant::after { grid-area: 1 / 1; justify-self: stretch; min-width: 2.4rem; max-width: 13rem; }
input { text-align: center; }

.constant::after {
  content: attr(data-refused);
  box-sizing: border-box;
  height: 0;
  padding: 0 calc(0.35rem + 1px);
  overflow: hidden;
  font: 0.85rem var(--mono);
  white-space: pre;
  visibility: hidden;
}

select:hover, input:hover { border-color: var(--input); }
