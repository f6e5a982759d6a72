form { --gap: 0.5rem; padding: 0.75rem; border: 1px dashed #c4a468; border-radius: var(--radius) }
