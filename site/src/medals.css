.medals {
  display: flex;
  flex-wrap: wrap;
  gap: 4px 0.8em;
}

.medal {
  display: inline-flex;
  align-items: center;
  gap: 5px;
  color: #8b819e;
  text-decoration: line-through;
}

.medal svg { opacity: 0.55 }
.medal.earned { color: #ffd27d; text-decoration: none }
.medal.earned svg { opacity: 1; filter: drop-shadow(0 0 5px #ff9d2e) }

.result {
  display: grid;
  justify-items: center;
  gap: 12px;
  padding: 18px min(28px, 3vw);
  border: 1px solid rgb(255 210 125 / 0.25);
  border-radius: 18px;
  background: rgb(16 11 26 / 0.86);
  text-align: center;
  animation: arrive 600ms ease-out;
}

.result h2 { margin: 0; font-size: clamp(17px, 4.4vw, 23px) }
.result .medals { justify-content: center; font-size: clamp(12px, 3.1vw, 14px) }

/* A wide card is low enough to leave the crater in view. */
@media (min-width: 700px) and (min-height: 520px) {
  .result { gap: 4px 32px; justify-items: start; padding: 14px 22px }
  .result button { grid-area: 1 / 2 / 3; align-self: center }
}

@media (max-height: 519px) {
  .result { gap: 6px; padding: 8px 10px }
  .result h2 { font-size: 15px }
  .result .medals { row-gap: 0; font-size: 12px }
}

@keyframes arrive {
  from { opacity: 0 }
}
