.panel :global(:is(td, th):first-child) { padding-left: 8px }
.panel :global(td button) { opacity: 1 }
.style-fields { display: grid; grid-template-columns: repeat(auto-fill, minmax(210px, 1fr)); gap: 8px 18px }
.style-field { display: flex; align-items: center; gap: 4px }
.style-field input { flex: 1; min-width: 0 }
