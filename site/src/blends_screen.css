.steps { display: grid; gap: .5rem }
