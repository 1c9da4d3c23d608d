.buyer { flex-wrap: wrap; justify-content: space-between }
.buyer > div { flex: 1 1 16rem }
.buyer > button { min-width: 8.5rem }

/* The look cuts a long line short, which would hide the end of an address. */
.made-by { white-space: normal; overflow-wrap: anywhere }
