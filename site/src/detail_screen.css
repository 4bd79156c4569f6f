.back { display: flex; align-items: center; gap: .4rem; width: fit-content; text-decoration: none }
h1 { display: flex; align-items: center; gap: .6rem }
.verdict b { color: var(--foreground) }

.trail { display: grid; gap: .9rem; padding: 0; list-style: none }
.trail li { display: grid; gap: 0 1rem; align-items: baseline; margin: 0 }
.trail p { margin: 0 }
blockquote { margin: .2rem 0 0 1.15rem; padding: 0; border: 0; font-size: .925rem; font-style: italic }

@media (width >= 40rem) { .trail li { grid-template-columns: 10.3rem 1fr } }
