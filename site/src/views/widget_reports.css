/* These are the widgets' own reports. widget_reports.stet gives corrected ones in their place. */
:global(.data-grid + .grid-news) { display: none }
:global(.sortable-news) { display: none }
