.portrait {
  display: block;
  width: 100%;
  height: 96px;
  background: linear-gradient(#0b1830, #1b3558);
}

.portrait * { transition: fill 0.8s, opacity 0.8s }
.stars { stroke: #b9cdea; stroke-width: 1.4; stroke-linecap: round }
.ridge { fill: #2b4a72 }
.snow { fill: #8ba4c4 }
.iron { fill: #101b2d }
.wheel { fill: #51668a }
.paint { fill: #5d6f8d }
.seam { fill: none; stroke: #0005; stroke-width: 2; stroke-linecap: round }
.lamp { fill: #22334e }
.drift { fill: #d5e2f3 }
.glow, .beam { fill: #ffe3a1; opacity: 0 }
.exhaust { display: none; fill: #dce7f5 }

.lit .paint { fill: #ee6a2c }
.lit .lamp { fill: #ffe08a; filter: drop-shadow(0 0 4px #ffd45e) }
.lit .drift { opacity: 0 }
.lit .glow { opacity: 0.8 }
.lit .beam { opacity: 0.25 }

@media (prefers-reduced-motion: no-preference) {
  .lit .exhaust { display: inline }
  .exhaust circle { transform-box: fill-box; transform-origin: center; animation: puff 2.4s linear infinite }
}

@keyframes puff {
  from { opacity: 0.7; transform: scale(0.4) }
  to { opacity: 0; transform: translate(-30px, -10px) scale(1.7) }
}
