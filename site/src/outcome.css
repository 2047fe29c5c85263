.outcome {
  display: grid;
  align-content: center;
  gap: 8px;
  padding: 12px 16px;
  border-radius: 12px;
  outline: none;
  background: var(--cream);
  color: var(--ink);
  text-align: center;
  animation: arrive 0.4s ease-out;
}

h2, p { margin: 0 }
h2 { font: 700 1.55rem/1.1 var(--font-heading) }
.won h2 { color: #2c6b34 }

.choices, .stars { display: flex; flex-wrap: wrap; justify-content: center; gap: 6px 8px }

.stars { gap: 4px 22px; margin: 0; padding: 0; list-style: none; font-size: 0.9rem }
.stars li { display: flex; align-items: center; gap: 6px; margin: 0; color: #7a6c55 }
.stars :global(svg) { width: 26px; height: 26px }
.stars .earned { color: var(--ink) }
.earned :global(svg) { color: #b87800; fill: #ffcf3f }

@keyframes arrive {
  from { opacity: 0; translate: 0 12px }
}

@media (prefers-reduced-motion: reduce) {
  .outcome { animation: none }
}
