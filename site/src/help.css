p { margin: 0 }
ol { display: grid; gap: 8px; margin: 0; padding-left: 1.4em }
li { margin: 0 }
li > b, li::marker { color: #a8420f; font-weight: 700 }

.meals { display: flex; flex-wrap: wrap; gap: 6px 14px; margin-top: 6px }
.meal b { padding: 3px 9px; border-radius: 9px; background: #ffd75e; font-family: var(--font-heading) }
