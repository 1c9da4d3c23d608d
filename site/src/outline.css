@media not print { .paper-outline { display: none } }
.paper-outline { margin-block-end: 1rem }
.paper-outline p {
  display: flex; gap: 1rem; max-width: none; margin: 0; margin-inline-start: calc(var(--depth) * 14px); padding-block: 2px;
  border-block-end: 1px dotted var(--border); white-space: nowrap; break-inside: avoid;
}
.paper-outline span { flex: 1; white-space: normal; overflow-wrap: anywhere }
.paper-outline .made { font-weight: 600; break-after: avoid }
