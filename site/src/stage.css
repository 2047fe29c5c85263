canvas {
  position: absolute;
  inset: 0;
  width: 100%;
  height: 100%;
  touch-action: none;
  user-select: none;
  -webkit-tap-highlight-color: transparent;
}

.on-robin { cursor: grab }
.on-chick { cursor: pointer }
.dragging { cursor: grabbing }
