.swap-mark {
  display: grid;
  flex: none;
  place-items: center;
  width: 20px;
  height: 20px;
  border: 1px solid #101a1a;
  border-radius: 50%;
  background: #bfe6e0;
  color: #101a1a;
}

.swap-mark :global(svg) { width: 14px; height: 14px; stroke-width: 2.6 }
