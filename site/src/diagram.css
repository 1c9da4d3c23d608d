/* A tall diagram moves inside its frame, so that the batch is in sight. */
.diagram { height: var(--height); max-height: max(18rem, 65svh) }
