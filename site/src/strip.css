.strip { margin: 0; break-inside: avoid; }

.bars {
  position: relative;
  cursor: pointer;
  display: flex;
  gap: 2px;
  print-color-adjust: exact;
}

.hour {
  flex: 1;
  min-width: 0;
  text-align: center;
  font-size: 0.625rem;
  color: var(--muted-foreground);
}

.well {
  display: flex;
  align-items: end;
  height: 1.9rem;
  border-radius: 3px;
  overflow: hidden;
  background: var(--well);
}

.bar { width: 100%; background: var(--wave); transition: height 0.2s; }
.worst { font-weight: 700; color: var(--worst-text); }
.worst .well { background: color-mix(in srgb, var(--worst) 22%, transparent); }
.worst .bar { background: var(--worst); }

/* Where the colors may not be told apart, the worst hour has a frame too. */
@media print, (forced-colors: active) {
  .worst .well { outline: 2px solid var(--worst-text); }
}

@media (forced-colors: active) {
  .well { border: 1px solid GrayText; }
  .bar { forced-color-adjust: none; background: CanvasText; }
  .worst .bar { background: var(--worst-text); }
}

figcaption {
  margin-top: 0.15rem;
  font-size: 0.8125rem;
  color: var(--foreground);
  text-align: start;
}

strong { color: var(--worst-text); }
