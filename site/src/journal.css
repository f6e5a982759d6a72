ol { margin: 0; padding: 0; list-style: none }
li { margin: 0; padding: 0.55rem 0; border-top: var(--definition-rule) }
