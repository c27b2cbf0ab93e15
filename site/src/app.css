.masthead {
  display: flex;
  flex-wrap: wrap;
  align-items: center;
  justify-content: space-between;
  gap: 0.75rem 2rem;
  padding: 1rem var(--gutter);
  background: #093b3b;
  color: #fff;
}

.masthead h1 { display: flex; align-items: center; gap: 0.5rem; font-size: 1.4rem }
.masthead p { color: #b5dcd8 }

main { padding: 1.25rem var(--gutter) 3rem }
