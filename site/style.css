@import "stet/look";
@import "./layouts.css";

@palette { color: #d9a441; gray: warm }

:root {
  --font-sans: "Iowan Old Style", "Palatino Linotype", Palatino, Georgia, "Liberation Serif", serif;
  --font-heading: var(--font-sans);
  --font-size: 16px;
  --radius: 8px;
  --gold: #ecc777;
  --panel: #2a1d17;
}

body {
  background: radial-gradient(circle at 38% 45%, #33201a, #170f0c 80%) fixed #170f0c;
  font-variant-numeric: lining-nums tabular-nums;
}

.game { display: grid; background: none }

button:not(.primary, .danger, .plain, .link, .ghost, [role="tab"], .segmented *, th *, .helm li *) {
  background-color: #f5d9b022;

  &:hover:enabled:not([aria-disabled="true"]) { background-color: #f5d9b03a }
}

.emblem { display: inline-block; width: 1.2em; margin-right: 0.2em; vertical-align: -0.25em }

.parchment {
  width: min(32rem, 100vw - 1rem);
  padding: 2rem clamp(1.2rem, 5vw, 2.2rem);
  outline: 3px double #c9a03c;
  outline-offset: -11px;
  background: #fbf3e0;
  color: #38271c;
  text-align: center;

  &::backdrop { background: #170f0c70; backdrop-filter: none }
  h2 { margin: 0; font-size: 1.9rem; line-height: 1.15 }
  .motto { margin: 0.3rem 0; color: #6b5643; font-style: italic }
  footer { display: flex; flex-wrap: wrap; justify-content: center; gap: 0.6rem; margin-top: 1.2rem }
  footer button { padding: 0.6rem 1.1rem; border: 1px solid #c9a03c }
}
