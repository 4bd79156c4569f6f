.row > span { margin-inline: .5rem; font-size: .875rem }

.detail-grid :global(td.mark) { text-align: center }
.detail-grid :global(th:nth-child(n + 3)) { padding-inline: .3rem; font-size: .8rem; line-height: 1.2; text-align: center; white-space: normal }
.detail-grid .key { position: relative; width: 1.1rem; height: 1.1rem; margin: 0; vertical-align: middle }

/* Where there's little room, a name is cut short or its party goes under it. */
.in-party { display: flex; align-items: center; gap: .15rem .5rem }
.in-party > :first-child { overflow: hidden; text-overflow: ellipsis }

/* On a phone, the names and places would leave no room for the marks. */
@media (width < 40rem) {
  .detail-grid :global(tr > :nth-child(2)) { display: none }
  .detail-grid :global(tr > :first-child) { max-width: 7.5rem; overflow: hidden; text-overflow: ellipsis }
  .in-party { flex-wrap: wrap }
}
