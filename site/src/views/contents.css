.laid-out {
  display: flex;
  flex-wrap: wrap;
  justify-content: center;
  gap: 0 0.1rem;
  margin: 0;
  padding: 0.4rem 0.6rem 0.7rem;
  border-radius: var(--radius);
  list-style: none;
}

.laid-out li { display: flex }

/* Instruments of one kind overlap, as they do on a stringer. */
.piece { width: 2.1rem }
.piece + .piece { margin-left: -1.3rem }
.wanted { --steel: #ffc75e; filter: drop-shadow(0 0 5px #ffc75eaa) }
