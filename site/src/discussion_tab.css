.talk { display: grid; gap: 1.1rem; max-width: 48rem; margin: 0; padding: 0; list-style: none }
li { margin: 0 }
.post { display: grid; grid-template-columns: 2.25rem minmax(0, 1fr); gap: .75rem }
.post .byline { flex-wrap: wrap; gap: 0 .6rem; min-height: 1.9rem }
.post button { margin-inline-start: auto; color: var(--muted-foreground) }
.post p { margin: 0 }

.remembered { margin-inline-start: 1.05rem; padding-inline-start: 1.85rem; border-inline-start: 2px dashed var(--later); font-size: .9rem; color: var(--muted-foreground) }

form { max-width: 48rem }
textarea { min-height: 5rem }
