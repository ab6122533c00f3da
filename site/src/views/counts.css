.panel :global(:is(td, th):first-child) { padding-left: 8px }
.panel :global(td button) { opacity: 1 }

/* With a third line, the headings would hide the row that the keys had moved to. */
.panel :global(th.numeric) { padding-left: 2px }
.panel :global(th.numeric > *) {
  display: -webkit-box;
  overflow: hidden;
  line-height: 1.2;
  white-space: normal;
  overflow-wrap: anywhere;
  -webkit-box-orient: vertical;
  -webkit-line-clamp: 2;
}

.scroll-hint { display: flex; align-items: center; justify-self: end; gap: 6px; margin: 0; color: var(--primary-text); font-weight: 600 }
.style-fields { display: grid; grid-template-columns: repeat(auto-fill, minmax(210px, 1fr)); gap: 8px 18px }
.style-field { display: flex; align-items: center; gap: 4px }
.style-field input { flex: 1; min-width: 0 }
