.row > span { margin-inline: .5rem; font-size: .875rem }

/* A column's class goes only on its cells, so a heading has to be found by its position. The first
   is the witness's, the second is the place's, and the details' are from the third on. */
.detail-grid :global(td.mark) { text-align: center }
.detail-grid :global(th:nth-child(n + 3)) { padding-inline: .3rem; font-size: .8rem; line-height: 1.2; text-align: center; white-space: normal }
.detail-grid .tick { position: relative; width: 1.1rem; height: 1.1rem; margin: 0; vertical-align: middle }

/* The names stay in view as the marks scroll, so they mustn't take all the room. */
.witness { display: flex; flex-wrap: wrap; align-items: center; gap: .15rem .5rem; width: max-content; max-width: clamp(6.5rem, 22vw, 18rem) }
.detail-grid :global(td.place) { min-width: 9rem }

/* On a phone, the places would leave no room for the marks. */
@media (width < 40rem) { .detail-grid :global(:is(th:nth-child(2), td.place)) { display: none } }

/* Paper can't scroll, so where there are many details, their headings stand on end. */
@media print {
  .detail-grid.many-details :global(th:nth-child(n + 3)) { width: auto; height: 7rem; padding: .3rem 0; writing-mode: vertical-rl; text-align: end; vertical-align: middle; white-space: nowrap }
  .detail-grid :global(td.mark) { padding-inline: .2rem }
  .detail-grid :global(td.place) { min-width: 5rem }
}
