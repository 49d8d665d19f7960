header {
  grid-area: top;
  display: flex;
  flex-wrap: wrap;
  align-items: center;
  justify-content: space-between;
  gap: 0.2rem 1.2rem;
}

h1 { margin: 0; color: var(--gold); font-size: 1.4rem; letter-spacing: 0 }
h1 small { color: inherit; font-size: 0.7em; font-style: italic; font-weight: normal }

ol { display: flex; flex: 1 1 20rem; align-items: end; gap: 4px; margin: 0; padding: 0; list-style: none }
li { flex: 1; margin: 0; color: var(--muted-foreground); font-size: 0.9rem; white-space: nowrap }
li.now { color: var(--foreground); font-weight: bold }
li.coffee { flex: none; padding-left: 4px; font-size: 1.2rem; line-height: 1 }
.track { height: 5px; overflow: hidden; border-radius: 3px; background: #ffffff22 }
.track div { height: 100%; background: var(--gold) }

dl { display: flex; gap: 1rem; margin: 0; text-align: right }
dl div { min-width: 4.2rem }
dt { color: var(--muted-foreground); font-size: 0.8rem; line-height: 1.1 }
dd { margin: 0; font-size: 1.45rem; line-height: 1.1 }
#bowl { color: var(--gold); font-weight: bold }

.controls { display: flex; align-items: center; gap: 0.2rem }

/* In any layout, the bar is tighter unless the window is wide. */
@media (max-width: 72rem) {
  header { column-gap: 0.6rem }
  h1 { font-size: 1.15rem }
  dd { font-size: 1.25rem }
}
