.misfit, .unshelved { display: flex; align-items: center; gap: 8px }
div p { flex: 1; min-width: 0; margin: 0; line-height: 1.3; overflow-wrap: anywhere }
small { display: block; color: var(--muted-foreground) }
