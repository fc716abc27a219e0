.yesterday { padding-top: 0.5rem; border-top: 1px solid var(--border) }
.yesterday > button { justify-content: start; padding-inline: 0.5rem; font-weight: 600 }
