ol { margin: 0; padding: 0.2rem; list-style: none }
.entry { display: grid; grid-template-columns: 3.6rem 1fr; align-items: baseline; margin: 0 0 0.6rem; line-height: 1.3 }
.age { color: var(--gold); font-style: italic }
