.digs { border: 1px solid var(--edge); background: var(--paper) }
.title { max-width: min(16em, 36vw); overflow: hidden; text-overflow: ellipsis; white-space: nowrap }
small { display: block }
