.rescue { display: flex; flex-wrap: wrap; align-items: center; gap: 8px 12px; margin-bottom: 14px }
.rescue p { flex: 1 1 16rem; margin: 0 }
