/* These stay in sight, since the press that isn't saved may be far down the page. */
.saving {
  position: sticky;
  top: 0;
  z-index: 5;
  display: grid;
  gap: 0.5rem;
  max-height: 35vh;
  overflow-y: auto;
  background: var(--sidebar);
}

.saving:empty { display: none }
.dropped ul { margin: 0.4rem 0 }

.alert p { margin: 0.2rem 0 0 }
