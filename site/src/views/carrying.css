.load {
  position: fixed;
  z-index: 10;
  display: grid;
  width: max-content;
  max-width: 18rem;
  padding: 6px 10px;
  border-radius: var(--radius);
  background: var(--night);
  color: #dce7f5;
  box-shadow: 0 6px 20px #0005;
  font-size: 0.8rem;
  pointer-events: none;
  translate: -30% calc(-100% - 18px);
}

.to { color: var(--lamplight) }
.nowhere { color: #ffa8a0 }
