.end-label {
  display: flex;
  flex: none;
  align-items: center;
  gap: 4px;
  width: var(--names);
  margin: 0;
  padding-left: 32px;
  color: #a9b0a6;
  font: italic 0.92rem/1.6 var(--font-heading);
}

.dated { color: var(--thread); font-style: normal; font-weight: bold }

.threads { position: absolute; top: 0; right: 0; width: var(--margin); height: 100%; pointer-events: none }
.threads path { fill: none; stroke: var(--thread); stroke-linecap: round; vector-effect: non-scaling-stroke }
.thread { stroke-width: 1.6 }
.heads { stroke-width: 9 }

@media (prefers-reduced-motion: no-preference) {
  .threads path { transition: d 0.6s ease-in-out }
}

@media (max-width: 720px) {
  .end-label { padding-left: 12px }
}
