.suitor {
  grid-area: suitor;
  display: grid;
  grid-template-columns: 92px minmax(0, 1fr);
  align-items: end;
  gap: 12px;
}

.speech {
  position: relative;
  min-height: 136px;
  padding: 12px 16px;
  border-radius: 16px;
  background: var(--cream);
  color: var(--ink);
}

.speech::before {
  content: "";
  position: absolute;
  inset: auto auto 26px -6px;
  width: 14px;
  height: 14px;
  background: inherit;
  rotate: 45deg;
}

h2 {
  display: flex;
  align-items: center;
  justify-content: space-between;
  margin: 0 0 4px;
  font-size: 1.35rem;
}

h2 small {
  color: var(--soft-ink);
  font: italic 0.85rem var(--font-heading);
}

p {
  margin: 0;
  font-size: 0.93rem;
  line-height: 1.4;
}

.portrait { width: 100%; }
.head { transform-origin: 50px 84px; }
.features { stroke: var(--ink); }
.features circle { fill: var(--paper); }
.breathless .mouth, .delighted .mouth, .aghast .mouth { fill: #8f2040; }
.aghast .pupils { stroke-width: 3; }

@media (prefers-reduced-motion: no-preference) {
  .nervous .pupils { animation: glance 5s infinite; }
  .delighted .head { animation: sway 0.7s 4 ease-in-out; }
  .aghast .head { animation: sway 0.12s 8; }
  .sweat { animation: drip 3s infinite ease-in; }
}

@keyframes glance {
  0%, 55%, 100% { translate: -2px 1px; }
  60%, 90% { translate: 4px -1px; }
}

@keyframes sway {
  25% { rotate: -5deg; }
  75% { rotate: 5deg; }
}

@keyframes drip {
  0% { opacity: 0; }
  20%, 70% { opacity: 1; }
  100% { opacity: 0; translate: 0 14px; }
}

@media (max-width: 860px) {
  .suitor { grid-template-columns: 52px minmax(0, 1fr); gap: 10px; }
  .speech { min-height: 84px; padding: 5px 10px; }
  h2 { margin: 0; font-size: 1.1rem; }
  p { font-size: 0.85rem; line-height: 1.3; }
}
