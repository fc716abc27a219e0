.panels { display: grid; grid-template-columns: minmax(0, 1fr); gap: 1.25rem }
.panels > * { margin: 0 }
.panels > :last-child { align-self: start }

@media (width >= 56rem) {
  .panels { grid-template-columns: minmax(0, 3fr) minmax(0, 2fr) }
}
