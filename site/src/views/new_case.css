.when { display: grid; grid-template-columns: repeat(auto-fit, minmax(7.5rem, 1fr)); gap: 0.75rem }
.sets { display: grid; grid-template-columns: 1fr 1fr; gap: 0.5rem }
