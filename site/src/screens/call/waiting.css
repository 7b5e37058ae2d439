.figure { font: 600 clamp(2rem, 5vw, 3.4rem) / 1 var(--font-sans); font-variant-numeric: tabular-nums }
.dial { display: flex; flex-flow: row wrap; gap: 1rem; align-items: end }
.dial input { height: 2.9rem; font-size: 1.15rem }
