.new-blend { max-width: 46rem }
.refusal { margin: 0; padding: .375rem .5rem }
.grow { flex: 1 1 12rem; min-width: 0 }
.line { display: flex; flex-wrap: wrap; align-items: start; justify-content: end; gap: .5rem }
.amount { width: 9.5rem }
.amount input { text-align: end }
.line p { margin: 0 }
