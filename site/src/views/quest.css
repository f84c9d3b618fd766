header { display: flex; align-items: center; justify-content: space-between }
h2 { font-family: var(--font-heading); font-size: 1.6rem; line-height: 1.1 }
.story, .aim, .outlook, .tally { font-size: 0.9rem }

.progress { gap: 0.25rem; font-weight: 400 }
.progress strong { color: var(--gold); font-size: 1.25rem }
.progress progress { width: 100% }

.outlook { display: grid; gap: 0.2rem; padding-left: 0.7rem; border-left: 3px solid var(--hot) }
.outlook.whole { border-color: var(--mild) }
.verdict { font-weight: 600 }

.hint { color: var(--gold) }
.tally { display: flex; align-items: baseline; justify-content: space-between }

.actions { display: flex; gap: 0.5rem }
.actions button { flex: 1 }
