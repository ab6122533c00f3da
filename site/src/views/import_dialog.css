textarea { min-height: 9lh; max-height: 40vh; font-family: var(--font-mono, monospace); white-space: pre }
