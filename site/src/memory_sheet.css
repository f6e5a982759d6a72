article { margin: 0.6rem 0 0; padding-top: 0.6rem; border-top: var(--definition-rule) }
