ul { display: grid; gap: 0.8rem; margin: 1.2rem 0; padding: 0; list-style: none; text-align: left }
li { display: grid; grid-template-columns: 2.8rem 1fr; align-items: center; margin: 0 }
li :global(.emblem) { width: 2rem }
li p { margin: 0; line-height: 1.35 }
.cargo-help p { margin: 0.5rem 0; line-height: 1.35; text-align: left }

/* A phone that's held sideways has width to spare, and no height. */
@media (orientation: landscape) and (max-height: 34rem) {
  :global(.parchment):has(.cargo-help) { width: min(42rem, 100vw - 1rem); padding-block: 1rem }
  ul { gap: 0.2rem; margin: 0.3rem 0 0 }
  li p { font-size: 0.9rem }
  :global(.parchment) footer { margin-top: 0.4rem }
}
