@import "stet/look";

@palette { color: #ffbe46 }

:root {
  --radius: 12px;
  --font-heading: "Iowan Old Style", "Palatino Linotype", Palatino, Georgia, serif;
}

body { background: #0a0812 }

main {
  position: relative;
  overflow: hidden;
}

canvas {
  display: block;
  max-width: none;
}
