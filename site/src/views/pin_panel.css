form { display: grid; grid-template-columns: minmax(0, 1fr) minmax(0, 1fr) auto; align-items: end; gap: 6px }
form button { align-self: end }
select { width: 100%; min-width: 0; text-overflow: ellipsis }

.pins { margin: 0; padding: 0 }
.pins li { display: flex; align-items: center; gap: 8px; color: var(--primary-text) }
.pins span { color: var(--foreground); overflow-wrap: anywhere }

.field-note { padding: 8px 10px; border-radius: 4px; background: light-dark(#f5ebd3, #332a21); font: italic 1rem/1.3 var(--font-heading) }
.field-note small { display: block; color: var(--muted-foreground); font: 0.75rem/1.5 var(--font-sans) }
