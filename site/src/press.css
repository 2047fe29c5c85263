canvas { touch-action: none; user-select: none; -webkit-tap-highlight-color: transparent }

.on-robin { cursor: grab }
.on-chick { cursor: pointer }
.dragging { cursor: grabbing }
