.row { --gap: 4px }
.sort { min-width: 11.5em }

@media (max-width: 720px) {
  .row { width: 100% }
  .sort { width: 100% }
  .ghost { flex: 1 }
}
