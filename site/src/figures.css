.stock { display: inline-flex; align-items: center; gap: .6rem; white-space: nowrap }
.stock progress { width: 3.5rem }
.country { display: inline-flex; align-items: center; gap: .4em; white-space: nowrap }
.country::before { content: ""; width: .65em; height: .65em; border-radius: 50%; background: var(--ink) }

.origins { display: grid; gap: .6rem }
.bar { display: flex; gap: 2px; height: .6rem; overflow: hidden; border-radius: 1rem }
.bar span { min-width: 2px; background: var(--ink) }
.key { display: flex; flex-wrap: wrap; gap: .2rem 1rem; margin: 0; padding: 0; list-style: none }
.key li { margin: 0 }
