h2 { outline: none }
h3 { margin: 0.9rem 0 0; color: var(--gold); font-size: 1rem }
h3 + p { margin-top: 0.15rem }
p { font-size: 0.925rem }
