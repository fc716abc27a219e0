li { flex-wrap: wrap }
.plan { flex: 1 0 100%; gap: 0.375rem; max-width: none }
