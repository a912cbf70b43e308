header { display: flex; flex-wrap: wrap; align-items: start; justify-content: space-between; gap: 12px }
ol { margin: 0; padding: 0; outline: 0; list-style: none }
ol:empty { display: none }
.forecast, .alert { margin: 0 }

.errand {
  display: flex;
  flex-wrap: wrap;
  align-items: start;
  gap: 8px 10px;
  margin: 0;
  padding: 12px 0;
  border-top: 1px solid var(--border);
  break-inside: avoid;
}

.detail { flex: 1 1 16rem }
h3 { margin: 0 0 4px; font-size: 0.95rem }
h3 small { color: var(--muted-foreground); font-size: 0.78rem; font-weight: normal; white-space: nowrap }
.badge { margin: 6px 6px 0 0 }
.stops { white-space: normal }
.buttons { display: flex; gap: 6px; margin-left: auto }

/* On paper, each move has a box to tick. */
@media print {
  button { display: none }
  .buttons { width: 20px; height: 20px; border: 1.5px solid; border-radius: 3px }
}
