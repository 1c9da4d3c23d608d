.new-blend { max-width: 46rem }
.grow { flex: 1 1 12rem; min-width: 0 }
.line { display: flex; flex-wrap: wrap; align-items: start; justify-content: end; gap: .5rem }
.amount { width: 9.5rem }
.amount input { text-align: end }
.total {
  display: flex; justify-content: space-between; padding-block-start: 1rem;
  border-top: 1px solid var(--border); font-size: 1.1rem; font-weight: 600;
}
