.loose-end {
  display: flex;
  flex-wrap: wrap;
  align-items: center;
  gap: 0.5rem 1rem;
  margin: 1px 0 0;
  padding: 0.625rem clamp(1rem, 3vw, 1.5rem);
  color: var(--tone);
  background: var(--tone-soft);
}
p { flex: 1000 1 14rem; max-width: none; margin: 0; font-weight: 500 }
