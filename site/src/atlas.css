.atlas { width: 800px; max-width: calc(100vw - 16px) }

.volcanoes {
  display: grid;
  grid-template-columns: repeat(auto-fill, minmax(min(170px, 46%), 1fr));
  gap: 8px;
}

.volcano {
  position: relative;
  display: grid;
  justify-content: start;
  gap: 8px;
  padding: 10px min(12px, 2vw);
  border: 1px solid #342a4a;
  border-radius: var(--radius);
  background: linear-gradient(#181430, #271832);
  font-size: clamp(12px, 3.2vw, 14px);
  text-align: start;
}

.volcano:hover { border-color: #8b78b5 }
.volcano[aria-current="true"] { border-color: #ffbe46 }
