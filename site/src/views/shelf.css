.shelf { position: relative; flex: 1 }

.plank {
  position: relative;
  height: var(--shelf-height);
  transform-origin: bottom;
  background: linear-gradient(#8a5d38, #553519) bottom / 100% 5px no-repeat;
}

/* It tilts about its plank, and only its label slides, so its sherds stay on their spindles. */
.loose {
  z-index: 1;
  translate: 0 1px;
  rotate: 0.55deg;
  background-color: #f2b13a29;
  box-shadow: 0 6px 10px #0009;
}

.loose .tag { translate: 12px; background: #f7c558 }

/* This is a layer of its own, so that it doesn't wait for a loose shelf's transition. */
.lit::before {
  content: "";
  position: absolute;
  inset: 0;
  border: solid #bfe6e0;
  border-width: 0 3px;
  background: #bfe6e030;
}

/* The shaking waits for the last slide to end. */
@media (prefers-reduced-motion: no-preference) {
  .loose { transition: all 0.5s 1.1s; animation: shake 0.13s 0.65s 7 }
  .loose .tag { transition: translate 0.5s 1.1s }
}

@keyframes shake {
  25% { transform: translateX(-5px) rotate(-0.25deg) }
  75% { transform: translateX(5px) rotate(0.25deg) }
}

.tag {
  position: absolute;
  bottom: 7px;
  left: 32px;
  display: flex;
  align-items: center;
  gap: 4px;
  width: auto;
  max-width: calc(var(--names) - 34px);
  min-height: 26px;
  padding: 0 8px;
  border-radius: 2px;
  background: #eee1c4;
  box-shadow: 0 1px 2px #000a;
  color: #33230f;
  font: 0.92rem/1.1 var(--font-heading);
}

.tag:hover { background: #fff6df }

/* It lies across the plank, between the two shelves' handles. */
.between { position: absolute; bottom: -8px; left: 6px; z-index: 2; pointer-events: none }

.name {
  display: -webkit-box;
  overflow: hidden;
  overflow-wrap: anywhere;
  white-space: normal;
  -webkit-box-orient: vertical;
  -webkit-line-clamp: 2;
}

.finds {
  position: absolute;
  left: var(--names);
  width: calc(100% - var(--names) - var(--margin));
  height: 100%;
  overflow: visible;
}

.count { fill: #d5cebc; stroke: #1c2727; stroke-width: 2.5; paint-order: stroke; font-size: 10.5px }

@media (max-width: 720px) {
  .tag { left: 24px; max-width: calc(var(--names) - 25px); padding: 0 4px; font-size: 0.78rem }
  .loose { rotate: 1.2deg }
  .loose .tag { translate: 3px }
  .between { left: 2px }
  .count { display: none }
}
