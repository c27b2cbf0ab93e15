.laid-out {
  margin: 0;
  padding: 0.4rem 0.6rem 0.7rem;
  border-radius: var(--radius);
  text-align: center;
  text-wrap: balance;
}

.laid-out li { display: inline-flex; vertical-align: bottom }

/* Instruments of one kind overlap, as they do on a stringer. */
.piece { width: 2.1rem }
.piece + .piece { margin-left: -1.3rem }
.wanted { --steel: #ffc75e; filter: drop-shadow(0 0 5px #ffc75eaa) }

.sheet { columns: 17rem; padding: 0; list-style: none }
