aside {
  grid-area: side;
  display: flex;
  flex-direction: column;
  min-height: 0;
  border: 1px solid #ffffff18;
  border-radius: 12px;
  background: var(--panel);
}

aside :global([role="tablist"]) { flex: none; justify-content: space-between; gap: 0; padding: 0.2rem 0.9rem 0 }
.panel { flex: 1; min-height: 0; margin: 0; padding: 0.6rem; overflow-y: auto }
aside :global(.hint) { margin: 0 0.2rem 0.6rem; color: #c9b8a4; font-size: 0.92rem; line-height: 1.3 }
aside :global(:is(td, th)) { padding-inline: 0.35rem }
aside :global(.trades) { --background: var(--panel); --card: var(--panel) }
aside :global(.trades .link) { text-decoration: none }
fieldset { display: block; min-width: 0; margin: 0; padding: 0; border: 0 }
