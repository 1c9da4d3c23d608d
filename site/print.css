/* All that differs on paper. Three classes say what's printed:
   - screen-only is left out of a printout.
   - paper-only is left off the screen.
   - wraps-on-paper is for text that someone typed, which may be one very long word. */

@media not print { .paper-only { display: none } }

@media print {
  .screen-only { display: none !important }

  /* One word that's too wide for the sheet would shrink the whole printout. */
  .wraps-on-paper { display: block; min-width: 7.5rem; overflow-wrap: anywhere }

  tr { break-inside: avoid }
  .origins .bar { print-color-adjust: exact }

  /* A large total runs into the gap beside it, and so keeps its unit. */
  .stats dd { white-space: nowrap }

  /* The tree has the sheet's whole width, and no frame to be left empty at a sheet's foot. */
  .supply-tree { display: block; padding: 0; border: 0; background: none; box-shadow: none; break-inside: auto }

  .paper-diagram, .paper-outline { margin-block-end: 1rem }
  .paper-diagram { break-inside: avoid }
  .paper-outline p {
    display: flex; gap: 1rem; max-width: none; margin: 0; margin-inline-start: calc(var(--depth) * 14px); padding-block: 2px;
    border-block-end: 1px dotted var(--border); white-space: nowrap; break-inside: avoid;
  }
  .paper-outline span { flex: 1; white-space: normal; overflow-wrap: anywhere }
  .paper-outline .made { font-weight: 600; break-after: avoid }
}
