.help { width: 36rem; background: var(--paper) }
h2 { outline: none; font-size: 1.5rem }
p { color: var(--foreground) }
.shapes { display: flex; justify-content: space-evenly }
figure { display: grid; justify-items: center; margin: 0 }
path { fill: var(--primary-text) }
