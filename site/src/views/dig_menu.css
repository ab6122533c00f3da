.digs { border: 1px solid var(--edge); background: var(--paper) }
.title { max-width: min(16em, 36vw); overflow: hidden; text-overflow: ellipsis; white-space: nowrap }
.sample { padding-block: 5px }
small { display: block }
