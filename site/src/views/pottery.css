/* With display: none, the patterns couldn't be used. */
.patterns { position: absolute; width: 0; height: 0 }

.pot { flex: none; max-width: 100%; fill-rule: evenodd }
.sherd { stroke: #1a100a; stroke-opacity: 0.8; stroke-width: 1.6; stroke-linejoin: round; paint-order: stroke }
