.choices, .period { display: flex; flex-wrap: wrap; align-items: end; gap: .75rem }
.choices { justify-content: space-between }
.period > button { align-self: end }
.share { min-width: 3.5rem; text-align: end }
