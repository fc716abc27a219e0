h3 { margin-block: 0.25rem -0.375rem; font: 600 1rem var(--font-sans) }
.row { --gap: 0.375rem }
.treat { gap: 0.25rem; padding-inline: 0.625rem; max-width: 100%; min-height: 2.75rem; border-radius: 1.375rem; white-space: normal }
.mark { --tone: light-dark(#6d3fc0, #c9b2f7); --tone-soft: light-dark(#f1eafd, #2e2444) }
