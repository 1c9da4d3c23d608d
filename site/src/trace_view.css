.stories { display: grid; grid-template-columns: repeat(auto-fill, minmax(min(20rem, 100%), 1fr)); gap: 1rem }
figure { display: grid; align-content: space-between; gap: .75rem; margin: 0 }
figure p { font: italic 1.05rem / 1.5 var(--font-heading); white-space: pre-line; overflow-wrap: anywhere }
