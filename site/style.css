@import "stet/look";

@palette { color: #1f68c4; gray: cool }

:root {
  --radius: 8px;
  --night: #0b1830;
  --snowfield: light-dark(#e9eff7, #0d1320);
  --lamplight: #ffe08a;
}

@media screen { body { background: var(--snowfield) } }
:root:has(:modal) { overflow: hidden }

/* A swap has the same numbered disc in the plan and on the board. */
.step-number {
  display: inline-grid;
  flex: none;
  place-items: center;
  min-width: 1.55em;
  height: 1.55em;
  border: 1.5px solid var(--primary);
  border-radius: 1em;
  background: var(--primary);
  color: var(--primary-foreground);
  font-size: 0.85em;
  font-weight: 700;
  line-height: 1;
}

/* A screen that's read from top to bottom. */
.sheet {
  display: grid;
  grid-template-columns: minmax(0, 1fr);
  gap: 16px;
  max-width: 56rem;
  margin: clamp(0px, 3vw - 12px, 24px) auto;
  padding: clamp(14px, 3vw, 28px);
  border-radius: 12px;
  background: var(--background);
}

.sheet h2 { font-size: 1.35rem }
.sheet hgroup p { max-width: 44rem }
