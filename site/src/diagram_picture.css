svg { display: block }

/* Each line has to be drawn as it was measured, at any zoom. Its font is in diagram_lettering.stet. */
text { fill: var(--foreground); text-rendering: geometricPrecision }
tspan { unicode-bidi: isolate }
.minor { fill: var(--muted-foreground) }

/* The stroke keeps the thinnest stream in sight. */
.ribbon { fill: var(--ink); stroke: var(--ink); stroke-width: .6; fill-opacity: .55; transition: fill-opacity .15s }
.ribbon.pooled { fill-opacity: .18; stroke-dasharray: 4 3 }
.ribbon.followed { fill-opacity: .9 }

.supply rect { fill: var(--wash); stroke: var(--ink) }
.supply.pooled rect { fill: var(--card); stroke-dasharray: 4 3 }
.supply.followed rect { stroke-width: 2.5 }

.blend rect { fill: light-dark(#f3e8dd, #382a21); stroke: light-dark(#b99b82, #7d614c) }
.batch rect { fill: light-dark(#452617, #7a4222); stroke: light-dark(#452617, #7a4222) }
.batch .lead { fill: white }
.batch .minor { fill: #f6dfc8 }
