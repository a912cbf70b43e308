.arrow { position: absolute; inset: 0; z-index: 2; width: 100%; height: 100%; pointer-events: none }
marker path { fill: var(--primary-text) }
.halo, .shaft { fill: none; stroke-linecap: round }
.halo { stroke: var(--card); stroke-width: 8; opacity: 0.85 }
.shaft { stroke: var(--primary-text); stroke-width: 3; stroke-dasharray: 8 6 }

@media (prefers-reduced-motion: no-preference) {
  .shaft { animation: flow 0.5s linear infinite }
}

@keyframes flow { to { stroke-dashoffset: -14 } }
