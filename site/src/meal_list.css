li { flex-wrap: wrap }
footer { display: contents }
footer:has(> button) { display: flex; flex-basis: 100%; padding-inline-start: 2.75rem }
