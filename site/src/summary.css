.summary { display: flex; flex-wrap: wrap; gap: 1.25rem 3rem; align-items: end; justify-content: space-between }
.summary > div { flex: 1 1 30rem }

.headline { margin: 0; font: 600 clamp(1.6rem, 3.2vw, 2.35rem) / 1.15 var(--font-heading) }
.cost { margin: 0.4rem 0 0; color: #f8d48a; font-size: 1.05rem; font-weight: 600 }
.lead { max-width: 44rem; margin: 0.5rem 0 0; color: #c9e4de }

dl { display: grid; grid-template-columns: repeat(3, auto); gap: 1.25rem; margin: 0 }
dl > div { display: grid; align-content: space-between; padding-inline-start: 0.7rem; border-inline-start: 3px solid }
dl > .on-time { border-color: #4fd6bd }
dl > .rescued { border-color: #d8f5ee }
dl > .kept { border-color: #f2b544 }
dt { color: #c9e4de; font-size: 0.82rem; font-weight: 400 }
dd { margin: 0; font: 600 1.9rem/1.15 var(--font-heading); font-variant-numeric: lining-nums tabular-nums }
