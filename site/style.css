@import "stet/look";

@palette { color: #e8456f }

:root {
  --font-heading: "Iowan Old Style", "Palatino Linotype", Palatino, Georgia, serif;
  --radius: 12px;
  --cream: #fff4e2;
  --rose: #ff7c9c;
  --gold: #f2c66d;
  --faint: #d5b3c4;
  --panel: rgb(255 235 245 / 0.07);
}

body {
  background: radial-gradient(ellipse 70% 75% at 33% 52%, #642547, #33132b 60%, #1f0c1d) fixed #1f0c1d;
}

.table {
  max-width: 1400px;
  min-height: 100dvh;
  margin: auto;
  padding: 14px 28px;
  display: flex;
  flex-direction: column;
  gap: 10px;
  color: var(--cream);
  background: none;
}

header {
  display: flex;
  flex-wrap: wrap;
  align-items: center;
  gap: 8px 20px;
}

h1 {
  margin: 0 auto 0 0;
  font-size: 1.7rem;
  font-weight: 600;
}

h1 em {
  color: var(--rose);
  font-weight: 400;
}

/* The stage is on the left, and the order is read down the right. */

main {
  flex: 1;
  display: grid;
  grid-template:
    "stage ." 1fr
    "stage suitor"
    "stage cards"
    "stage controls"
    "stage ." 1fr / minmax(0, 1fr) 400px;
  gap: 12px 24px;
}

.stage {
  grid-area: stage;
  place-self: center;
  width: min(100%, max(420px, (100dvh - 150px) * 1.25));
}

#stage {
  display: block;
  width: 100%;
  touch-action: none;
  cursor: grab;
}

.controls {
  grid-area: controls;
  display: grid;
  gap: 12px;
}

.dials {
  display: grid;
  gap: 2px;
  margin: 0;
  padding: 8px 14px;
  border: 0;
  border-radius: var(--radius);
  background: var(--panel);
}

.dial {
  display: grid;
  grid-template-columns: 3em auto minmax(0, 1fr) auto 4.3em;
  align-items: center;
  gap: 4px;
}

.dial input {
  width: 100%;
  accent-color: var(--rose);
}

.reading {
  color: var(--faint);
  font-variant-numeric: tabular-nums;
  text-align: end;
}

@media (max-width: 860px) {
  .table { padding: 10px 12px 20px; }
  h1 { font-size: 1.3rem; }

  main {
    flex: none;
    grid-template: "suitor" "cards" "stage" "controls" / minmax(0, 1fr);
    gap: 8px;
    width: min(100%, 520px);
    margin-inline: auto;
  }
}
