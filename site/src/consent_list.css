.buyer { flex-wrap: wrap; justify-content: space-between }
.buyer > div { flex: 1 1 16rem }
.buyer > button { min-width: 8.5rem }
