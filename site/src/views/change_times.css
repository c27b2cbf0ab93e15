.times { display: grid; grid-template-columns: 1fr 1fr; gap: 0.75rem }

.review { display: grid; gap: 0.6rem }
.review h3 { margin: 0; font-size: 1rem }
.review p { margin: 0 }
.review ul { margin: 0.15rem 0 0; padding-inline-start: 1.2rem }
