.machine {
  container-type: inline-size;
  position: relative;
  display: flex;
  flex-direction: column;
  height: 100%;
  padding-bottom: 6px;
  overflow: hidden;
  border: 1px solid var(--border);
  border-radius: 10px;
  background: var(--card);
  box-shadow: 0 1px 3px #0b183018;
}

header { position: relative; margin-bottom: 4px; padding: 10px 12px; border-bottom: 1px solid var(--border) }
h2 { margin: 0 22px 0 0; font-size: 1rem; overflow-wrap: anywhere }
.rename { position: absolute; top: 6px; right: 4px; color: var(--muted-foreground) }
header p { margin: 2px 0 0; font-size: 0.82rem }
.outlook { color: var(--muted-foreground) }

.corner {
  position: absolute;
  inset: 4px 4px auto 28px;
  display: flex;
  align-items: center;
  justify-content: space-between;
  color: #dce7f5;
  font-size: 0.75rem;
}

.protect { display: flex; align-items: center; gap: 4px; width: auto; min-height: 24px; padding: 0 6px; border-radius: 12px; color: inherit; font-size: inherit }
.protect:hover { background: #fff2 }
.protect[aria-pressed=true] { background: var(--lamplight); color: var(--night); font-weight: 600 }

.add { justify-content: start; margin: auto 6px 0; color: var(--muted-foreground); font-weight: normal }

@container (width < 190px) {
  .protect span { display: none }
}
