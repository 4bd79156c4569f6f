.welcome { display: grid; gap: 1.5rem; align-items: center; min-height: 100dvh; padding: 1rem }
.pitch { display: grid; gap: 1rem; align-content: end; align-self: stretch; --cross-height: 16rem; --stars: linear-gradient(black 45%, #0002 60%) }
h1 { font-size: clamp(2rem, 5vw, 3.5rem); line-height: 1.05 }
h1, p { margin: 0 }
.lead { max-width: 36rem; font-size: 1.125rem; color: #cdd2f2 }

ol { display: grid; gap: 1rem 1.5rem; margin: 1rem 0 0; padding: 0; list-style: none }
li { padding-top: .75rem; border-top: 1px solid #ffffff33; color: #cdd2f2 }
b { display: block; font: 600 1.25rem var(--font-heading); color: white }
b::before { content: counter(list-item) ". " }

@media (width >= 60rem) {
  .welcome { grid-template-columns: 3fr 2fr }
  ol { grid-template-columns: repeat(3, 1fr) }
}
