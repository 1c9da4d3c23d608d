.stories { display: grid; grid-template-columns: repeat(auto-fill, minmax(min(20rem, 100%), 1fr)); gap: 1rem }
figure { display: grid; align-content: space-between; gap: .75rem; margin: 0 }
figure p { font: italic 1.05rem / 1.5 var(--font-heading); white-space: pre-line; overflow-wrap: anywhere }

/* On paper the tree has the sheet's whole width, and no frame to be left empty at a sheet's foot. */
@media print { .supply-tree { display: block; padding: 0; border: 0; background: none; box-shadow: none; break-inside: auto } }
