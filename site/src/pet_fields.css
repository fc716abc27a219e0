.pair { display: grid; grid-template-columns: repeat(auto-fit, minmax(12rem, 1fr)); gap: 1rem }
.line { display: grid; grid-template-columns: 1fr 8.5rem auto; align-items: start; gap: 0.5rem }
.line input { width: 100% }
.meal { grid-template-columns: 1fr 8.5rem 6rem auto }
output { align-self: center; text-align: end; color: var(--muted-foreground) }
.add { align-self: start; justify-self: start }

@media (width < 34rem) {
  .meal { grid-template-columns: 1fr 8.5rem auto; row-gap: 0.125rem }
  output { order: 1; text-align: start; font-size: 0.875rem }
}
