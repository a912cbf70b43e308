@import "stet/look";

@palette { color: #1f68c4; gray: cool }

:root {
  --radius: 8px;
  --night: #0b1830;
  --snowfield: light-dark(#e9eff7, #0d1320);
  --lamplight: #ffe08a;
}

body { background: var(--snowfield) }
:root:has(:modal) { overflow: hidden }
