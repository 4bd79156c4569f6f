.door { display: grid; gap: 2rem 3rem; align-items: start }
aside .card { --gap: .6rem }
aside h2 { display: flex; align-items: center; gap: .5rem; font-size: 1.1rem }
form { max-width: none }
.had-heard { display: grid; gap: .5rem }
.had-heard .row { --gap: 2rem }
.only-ticks { font-weight: 500; color: var(--foreground) }
.corrected { scroll-margin-top: 5rem }
.corrected p { margin: .25rem 0 }
textarea { min-height: 9rem }

@media (width >= 56rem) {
  .door { grid-template-columns: 1fr 19rem }
  aside { order: 1; position: sticky; top: 5rem }
}
