.help { width: 560px; max-width: calc(100vw - 16px) }

h2 { outline: none }
h3 { font-size: 1em }
p { color: #d9cfe8 }
strong { color: #ffd27d }

.legend,
figure {
  display: flex;
  align-items: center;
  margin-inline: 0;
  padding: 12px;
  border-radius: var(--radius);
  background: #0a0812;
}

.legend { justify-content: space-around }
.legend li { display: grid; justify-items: center; gap: 4px; margin: 0 }

figure { gap: 2px }
figcaption { margin: 0 0 0 14px }

.cell {
  display: grid;
  flex: none;
  place-items: center;
  width: 42px;
  height: 48px;
  clip-path: polygon(50% 0, 100% 25%, 100% 75%, 50% 100%, 0 75%, 0 25%);
  color: white;
  font-weight: 700;
}

/* A cloud is wider than its cell. */
.cloud { position: relative; flex: none }

.cloud canvas,
.cloud b {
  position: absolute;
  top: 50%;
  left: 50%;
  translate: -50% -50%;
}

.cloud canvas { width: 70px; height: 70px; pointer-events: none }
.cloud b { color: white; font-weight: 700; text-shadow: 0 0 4px #0a0812 }

.thin { background: #2a2342 }
.hot { background: radial-gradient(#5c2358, #c2439a) }
.positive { color: #161024; background: radial-gradient(circle, #ffd27d 14px, #2a2342 15px) }
.negative { color: #161024; background: radial-gradient(circle, #86dcff 14px, #2a2342 15px) }
