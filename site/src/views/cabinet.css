.cabinet {
  /* The columns lie between the pits' names and the margin where pins go. */
  --names: 158px;
  --margin: 44px;
  border: 7px solid #6b4529;
  border-radius: 10px;
  background: linear-gradient(#263333 120px, #182222);
  box-shadow: 0 0 0 1px #3d2614, 0 14px 30px -14px #2b170899;
  color: #efe4cf;
}

.rail { display: flex; align-items: end; padding: 7px var(--margin) 6px 0 }
.styles { display: flex; flex: 1; min-width: 0 }
.key { flex: 1; align-self: center; margin: 0; color: #a9b0a6; font-size: 0.78rem; text-align: right }

.corner { flex: none; width: var(--names) }
.mark-key { display: flex; align-items: center; gap: 6px; margin: 0 0 12px 6px; color: #d5cebc; font-size: 0.78rem; line-height: 1.15 }

.style {
  display: flex;
  flex-basis: 0;
  flex-direction: column;
  align-items: center;
  gap: 4px;
  min-width: 0;
  font: 0.85rem/1.15 var(--font-heading);
  text-align: center;
}

.style span { max-width: 100%; max-height: 3.45em; overflow: hidden; text-overflow: ellipsis }

.shelves { position: relative }
.shelves :global(.sortable) { gap: 0; min-height: 0; margin: 0; padding: 0 }
.shelves :global(.sortable-row) { gap: 0; padding: 0; border: 0; border-radius: 0; background: none }
.shelves :global(.sortable-row.lifted) { background: #34464599; box-shadow: 0 8px 20px #000a }
.shelves :global(.sortable-handle) { z-index: 2; width: 32px; min-width: 0; margin: 0 -32px 0 0 }

.spindles {
  position: absolute;
  left: var(--names);
  width: calc(100% - var(--names) - var(--margin));
  height: 100%;
}

.spindles path { fill-opacity: 0.2; stroke-opacity: 0.4 }

@media (prefers-reduced-motion: no-preference) {
  .spindles path { transition: d 0.6s ease-in-out }
}

/* On a long stack, the styles' names stay in view. */
@media screen and (min-width: 721px) and (min-height: 600px) {
  .rail:first-child { position: sticky; top: 0; z-index: 3; background: #263333 }
}

@media print {
  .cabinet { print-color-adjust: exact }
}

@media (max-width: 720px) {
  .cabinet { --names: 104px; --margin: 20px; border-width: 4px }
  .mark-key { margin-left: 2px }
  .style span { max-height: 7em; font-size: 0.75rem; white-space: nowrap; writing-mode: vertical-rl }
}
