.gauge { display: flex; align-items: center; justify-content: space-between }
.score { display: block; color: var(--primary-text); font-size: 2.4rem; font-variant-numeric: lining-nums tabular-nums; line-height: 1 }

.trend { width: 150px; overflow: visible; fill: none; stroke: var(--primary-text); stroke-width: 2; stroke-linejoin: round }
.bounds { stroke: var(--border); stroke-width: 1 }
.latest { stroke-width: 7; stroke-linecap: round }

.day-book { min-height: 3lh; margin: 0; padding: 0; color: var(--muted-foreground); font-size: 0.8rem }
.day-book li { display: flex; justify-content: space-between; gap: 8px }
.day-book li:first-child { color: var(--foreground) }
.what { overflow: hidden; text-overflow: ellipsis; white-space: nowrap }
