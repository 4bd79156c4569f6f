.account { display: grid; gap: 1rem 2rem }
.account > .stack { align-content: start }
.byline { flex-wrap: wrap }
.byline > div:not(.row) { flex: 1 1 10rem }
.byline > .row { --gap: .25rem }
.story { font: 1.075rem/1.55 var(--font-heading) }
.ticks { display: grid; gap: .5rem; align-content: start }
.had-heard { margin: 0; font-size: .875rem }
.later-ticks { display: grid; gap: .5rem; margin: 0; padding: 0; list-style: none }
.later-ticks li { margin: 0 }
.note { margin: .25rem 0 0; font-size: .875rem; font-style: italic }
h4:not(:first-child) { margin-top: .6rem }
h4 { font-family: var(--font-sans); font-size: .72rem }

@media (width >= 56rem) {
  .account { grid-template-columns: 1fr 20rem }
  .ticks { padding-inline-start: 1.5rem; border-inline-start: 1px solid var(--border) }
}
