.masthead {
  display: flex;
  flex-wrap: wrap;
  align-items: center;
  gap: 4px 24px;
  min-height: 56px;
  padding: 6px 16px;
  color: #eef4fc;
  background:
    radial-gradient(40% 160% at 62% -50%, #35e0a166, transparent),
    radial-gradient(30% 140% at 84% -50%, #8a6bff55, transparent),
    var(--night);
}

h1 { margin: 0; font-size: 1.2rem; white-space: nowrap }
.tally { display: flex; align-items: center; gap: 10px; margin: 0; white-space: nowrap }
.tools { display: flex; gap: 2px }
.tools > :global(button) { color: inherit }
.screens { margin: 0 auto 0 0; border: 0; box-shadow: none }
.lamps { display: flex; flex-wrap: wrap; gap: 5px }
.lamps i { width: 10px; height: 10px; border: 1.5px solid #7f95b5; border-radius: 50%; transition: all 0.8s }
.lamps .lit { border-color: var(--lamplight); background: var(--lamplight); box-shadow: 0 0 8px #ffd45e }

@media (max-width: 720px) {
  .masthead { gap: 0 12px }
  .tools { order: 1; margin-left: auto }
  .screens { order: 2; flex: 1 0 60% }
  .tally { order: 3; font-size: 0.8rem }
  .lamps { display: none }
}

@media print { .masthead { display: none } }
