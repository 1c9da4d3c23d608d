.people { display: inline-flex; align-items: center; gap: .25rem }
