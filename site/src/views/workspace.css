.workspace { display: grid; grid-template-columns: minmax(0, 1fr); gap: 10px; margin: 0; padding: 0 }
.bar { display: flex; flex-wrap: wrap; align-items: center; justify-content: space-between; gap: 8px 16px }
