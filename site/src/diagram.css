svg { display: block }

/* A tall diagram moves inside its frame, so that the batch is in sight. */
.diagram { height: var(--height); max-height: max(18rem, 65svh) }

@media not print { .paper-diagram, .paper-outline { display: none } }
.paper-diagram, .paper-outline { margin-block-end: 1rem }
.paper-diagram { break-inside: avoid }
.paper-outline p {
  display: flex; gap: 1rem; max-width: none; margin: 0; margin-inline-start: calc(var(--depth) * 14px); padding-block: 2px;
  border-block-end: 1px dotted var(--border); white-space: nowrap; break-inside: avoid;
}
.paper-outline span { flex: 1; white-space: normal; overflow-wrap: anywhere }
.paper-outline .made { font-weight: 600; break-after: avoid }

/* Each line has to be drawn as it was measured, at any zoom. Its font is in diagram_lettering.stet. */
text { fill: var(--foreground); text-rendering: geometricPrecision }
tspan { unicode-bidi: isolate }
.minor { fill: var(--muted-foreground) }

/* The stroke keeps the thinnest stream in sight. */
.ribbon { fill: var(--ink); stroke: var(--ink); stroke-width: .6; fill-opacity: .55; transition: fill-opacity .15s }
.ribbon.pooled { fill-opacity: .18; stroke-dasharray: 4 3 }
.ribbon.followed { fill-opacity: .9 }

.supply rect { fill: var(--wash); stroke: var(--ink) }
.supply.pooled rect { fill: var(--card); stroke-dasharray: 4 3 }
.supply.followed rect { stroke-width: 2.5 }

.blend rect { fill: light-dark(#f3e8dd, #382a21); stroke: light-dark(#b99b82, #7d614c) }
.batch rect { fill: light-dark(#452617, #7a4222); stroke: light-dark(#452617, #7a4222) }
.batch .lead { fill: white }
.batch .minor { fill: #f6dfc8 }
