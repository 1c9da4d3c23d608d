@import "stet/look";
@import "./print.css";

@palette { color: #8a4420; gray: warm }

:root { --font-heading: "Iowan Old Style", Charter, "Bitstream Charter", Georgia, serif }

.brand { font-family: var(--font-heading); font-size: 1.15rem }
.account { display: flex; align-items: center; gap: .5rem; color: inherit; text-decoration: none }
.total { display: flex; justify-content: space-between; font-size: 1.05rem; font-weight: 600 }
.problem { display: grid; justify-items: center; gap: 1rem; padding: 4rem 1rem; text-align: center }
.short-form { max-width: 28rem }
.field-pair { display: grid; grid-template-columns: 1fr 1fr; gap: 1rem }
.form-dialog { width: 30rem }
.form-dialog [role=combobox] { width: 100% }
.form-dialog h2 { margin-block-end: 1rem }

/* The staff's six links need the room. */
@media screen and (48rem < width <= 1000px) {
  .shell > header nav svg, .shell > header .wide-only { display: none }
}

/* A name takes as many lines as it needs, and a deep outline's indents leave room for it. */
.supply-outline .tree-row { height: auto }
.supply-outline .tree-arrow { align-self: start; height: 28px; padding-inline-start: calc(6px + var(--depth) * min(16px, 25vw / var(--levels))) }
.supply-outline .tree-text { align-items: baseline; gap: .5rem; padding-block: 4px }
.supply-outline .tree-label { white-space: normal; overflow-wrap: anywhere }
.supply-outline .tree-detail { flex: none }

.sign-in { width: 100%; max-width: 24rem; margin-inline: auto }
.signed-out { visibility: hidden }
.sign-in-again { width: 26rem; border: 0; background: none; box-shadow: none }
.sign-in-again[open] { display: grid; gap: 1rem }
.sign-in-again > .row { order: -1 }
.sign-in-again::backdrop { background: var(--background) }

/* An element that sets --hue gets its country's colors. */
.tinted {
  --ink: light-dark(oklch(.6 .12 var(--hue)), oklch(.72 .11 var(--hue)));
  --wash: light-dark(oklch(.96 .025 var(--hue)), oklch(.28 .035 var(--hue)));
}
