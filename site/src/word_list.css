.count { margin: 0 }

/* The height is fixed, so that the field stays still while someone types. */
.shelves { display: block; height: min(340px, 45dvh); margin: 0; overflow-y: auto }
dt { color: #a8420f; font-size: 0.8rem; font-weight: 700 }
dd { margin: 0 0 12px; font: 1.1rem/1.5 var(--font-heading); word-spacing: 0.5em }
dd span { font: 0.85rem var(--font-sans); word-spacing: normal; white-space: nowrap }
