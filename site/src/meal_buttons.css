.buttons { display: flex; flex: 1 1 auto; flex-wrap: wrap; gap: 0.5rem }
.buttons:not(:has(button)) { display: none }
.buttons > button { flex: 1 1 auto; min-height: 3rem; padding-inline: 1.25rem; font-size: 1rem }
