.row > span { font-size: .875rem }

.detail-grid :global(td.mark) { text-align: center }
.detail-grid :global(th:nth-child(n + 3)) { padding-inline: .3rem; font-size: .8rem; line-height: 1.2; text-align: center; white-space: normal }
.detail-grid .key { position: relative; width: 1.1rem; height: 1.1rem; margin: 0; vertical-align: middle }
