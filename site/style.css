@import "stet/look";

@palette { color: #ffbe46; gray: cool }

:root {
  --radius: 12px;
  --font-heading: "Iowan Old Style", "Palatino Linotype", Palatino, Georgia, serif;
}

body { background: #0a0812 }

main {
  position: relative;
  overflow: hidden;
}

canvas {
  display: block;
  max-width: none;
  cursor: grab;
  touch-action: pan-y pinch-zoom;
  user-select: none;
}

canvas:active { cursor: grabbing }

/* The words and figures lie over the canvas, and let the pointer through to it. */
main > header,
main > footer {
  position: absolute;
  inset-inline: 0;
  display: flex;
  pointer-events: none;
}

main > header {
  top: 0;
  justify-content: space-between;
  padding: 18px 28px;
}

main > footer {
  bottom: 0;
  flex-direction: column;
  align-items: center;
  gap: 8px;
  padding: 0 12px 12px;
}

main > footer > * { pointer-events: auto }

h1,
.figures dt {
  margin: 0;
  color: #d9c8e6;
  font: 600 11px/1.6 var(--font-sans);
  letter-spacing: 0.16em;
  text-transform: uppercase;
}

hgroup { display: block }

.place {
  margin: 0;
  color: white;
  font: 600 28px/1.1 var(--font-heading);
}

.caption {
  max-width: 620px;
  margin: 0;
  color: #efe4f5;
  font-size: clamp(13px, 3.5vw, 16px);
  line-height: 1.4;
  text-align: center;
  text-shadow: 0 1px 8px #0a0812;
  text-wrap: balance;
}

/* Play goes on under this, so it takes no presses. */
.notice {
  margin: 0;
  padding: 2px 12px;
  border-radius: var(--radius);
  background: #ffd27d;
  color: #161024;
  font-size: 13px;
  text-align: center;
  pointer-events: none;
}

dialog {
  border: 1px solid #342a4a;
  background: #110d1e;
}

.figures {
  display: flex;
  gap: 28px;
  margin: 0;
}

.figures dd {
  margin: 0;
  color: white;
  font: 600 26px/1.2 var(--font-sans);
  font-variant-numeric: tabular-nums;
  white-space: nowrap;
}

.surging dd { text-shadow: 0 0 6px white, 0 0 22px #a096ff }

.figures small {
  color: #d9c8e6;
  font-size: 13px;
  font-weight: 400;
}

/* An arrow's font size is the width of a cell. */
.arrow {
  position: absolute;
  display: grid;
  place-items: center;
  width: 0.64em;
  height: 0.8em;
  min-height: 0;
  padding: 0;
  border-radius: 0.2em;
  color: #b3a3d4;
  translate: -50% -50%;
  touch-action: manipulation;
  transition: color 150ms, opacity 400ms;
}

.arrow svg {
  width: max(0.34em, 18px);
  height: max(0.34em, 18px);
}

.arrow:hover { color: white; background: rgb(255 255 255 / 0.08) }
.arrow.chosen { color: white; background: rgb(160 150 255 / 0.3) }
.arrow.hinted { color: #161024; background: #ffd27d; box-shadow: 0 0 0.4em #ff9d2e }
.arrow:disabled { opacity: 0; pointer-events: none }

.toolbar,
.stepper {
  display: flex;
  justify-content: center;
  gap: 4px;
}

.toolbar .done { color: #ffd27d }
.stepper button { width: 56px; background: #342a4a; touch-action: manipulation }
.stepper button:enabled:hover { background: #4d3f6e }

@media (max-width: 699px), (max-height: 519px) {
  main > header {
    flex-direction: column;
    align-items: center;
    gap: 8px;
    padding: 12px;
    text-align: center;
  }

  .place { font-size: 24px }
  .figures dd { font-size: 20px }

  .toolbar { gap: 0; width: min(100%, 400px) }

  .toolbar > button {
    flex: auto;
    flex-direction: column;
    gap: 3px;
    height: auto;
    padding: 6px 0;
    font-size: 11px;
  }

  .toolbar > button svg { width: 18px; height: 18px }
}

/* In a low window, the words and buttons are in a panel beside the plume. */
.with-panel::before {
  content: "";
  position: absolute;
  inset-block: 0;
  background: rgb(10 8 18 / 0.72);
}

.with-panel::before,
.with-panel > header,
.with-panel > footer {
  inset-inline: auto 0;
  width: var(--panel-width);
}

.with-panel > header { gap: 4px; padding: 8px }
.with-panel > footer { gap: 6px; padding: 0 8px 4px }
.with-panel .caption { font-size: 14px }
