.masthead {
  display: flex;
  flex-wrap: wrap;
  align-items: center;
  justify-content: space-between;
  gap: 0.75rem 2rem;
  padding: 0.75rem var(--gutter);
  background: #093b3b;
  color: #fff;
}

.masthead h1 { display: flex; align-items: center; gap: 0.5rem; font-size: 1.4rem }
.masthead p { color: #b5dcd8 }

nav { padding: 0 var(--gutter); border-bottom: 1px solid var(--border); background: var(--card) }
nav :global([role="tablist"]) { border: 0; box-shadow: none }

main { display: grid; grid-template-columns: minmax(0, 1fr); gap: 1rem; padding: 1rem var(--gutter) }
main :global([role="tabpanel"]) { margin: 0; padding: 0 }

footer { padding: 1rem var(--gutter) 2rem; color: var(--muted-foreground); font-size: 0.87rem; text-align: center }
