.length { min-width: 0 }
.length input { min-width: 0; appearance: textfield }
.length input::-webkit-inner-spin-button { display: none }

/* In a row of fields, a problem goes below them all. */
.problem { order: 1; grid-column: 1 / -1 }
