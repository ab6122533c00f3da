.closer-look { width: 44rem; max-width: calc(100vw - 20px); background: var(--paper) }
h2 { font-size: 1.5rem; overflow-wrap: anywhere }
p { color: var(--foreground); overflow-wrap: anywhere }
h2 small { font: 0.9rem var(--font-sans) }
.closer-look :global(td) { padding-block: 3px }
.closer-look :global(thead th) { vertical-align: bottom }
.closer-look :global(th.numeric) { min-width: 4em; white-space: normal; overflow-wrap: anywhere }
.tray { display: flex; align-items: center; justify-content: space-between }

@media (max-width: 720px) {
  .tray { justify-content: end }
  .tray svg { display: none }
  .closer-look :global(:is(td, th)) { padding-inline: 4px }
}
