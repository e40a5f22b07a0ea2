.guide { width: 44rem; max-width: 100vw }

header { display: flex; align-items: center; justify-content: space-between; gap: 1rem }
h2 { font: 700 1.35rem var(--font-heading) }
ul { padding-inline-start: 1.2rem; list-style: disc }
li + li { margin-top: 0.4rem }
