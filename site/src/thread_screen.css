.tab-bar { display: flex; flex-wrap: wrap-reverse; align-items: center; justify-content: space-between; gap: .75rem 2rem }

@media (width < 30rem) {
  .tab-bar :global([role=tablist]) { flex-wrap: wrap; gap: 0 1.25rem; width: 100% }
  .tab-bar :global([role=tab]) { padding-inline: 0; font-size: .85rem }
}
