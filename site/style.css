@import "stet/look";

@palette { color: #d9a441; gray: warm }

:root {
  --font-sans: "Iowan Old Style", "Palatino Linotype", Palatino, Georgia, "Liberation Serif", serif;
  --font-heading: var(--font-sans);
  --font-size: 16px;
  --radius: 8px;
  --gold: #ecc777;
  --panel: #2a1d17;
}

body {
  background: radial-gradient(circle at 38% 45%, #33201a, #170f0c 80%) fixed;
  font-variant-numeric: lining-nums tabular-nums;
}

.game {
  display: grid;
  grid-template:
    "top top" auto
    "stage side" minmax(0, 1fr)
    "helm side" auto / minmax(0, 1fr) 22.5rem;
  gap: 0.5rem 0.75rem;
  height: 100dvh;
  min-height: 34rem;
  padding: 0.5rem 0.75rem 0.75rem;
  background: none;
}

button:not(.primary, .danger, .plain, .link, .ghost, [role="tab"], .segmented *, th *, .helm li *) {
  background-color: #f5d9b022;

  &:hover:enabled { background-color: #f5d9b03a }
}

.emblem { display: inline-block; width: 1.2em; margin-right: 0.2em; vertical-align: -0.25em }

/* On a narrow screen, the panels go under the table and the page scrolls. */
@media (max-width: 56rem) {
  .game {
    --stage-height: min(64vw, 90dvh);
    grid-template: "top" auto "stage" var(--stage-height) "helm" auto "side" auto / minmax(0, 1fr);
    height: auto;
    padding: 0.5rem;
  }
}

@media (max-width: 36rem) {
  .game { --stage-height: 144vw }
}
