ul { display: grid; gap: 0.8rem; margin: 1.2rem 0; padding: 0; list-style: none; text-align: left }
li { display: grid; grid-template-columns: 2.8rem 1fr; align-items: center; margin: 0 }
li :global(.emblem) { width: 2rem }
li p { margin: 0; line-height: 1.35 }
.cargo-help p { margin: 0.5rem 0; line-height: 1.35; text-align: left }
