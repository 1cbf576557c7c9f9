.portrait { flex: none; width: 2.1rem; height: 2.1rem; border-radius: 50%; background: var(--paper) }
.portrait path { stroke-width: 26 }

.said-by { display: flex; align-items: center }
.quote { flex: 1; min-width: 0 }

.said-by > .portrait {
  width: 3.2rem;
  height: 3.2rem;
  margin: 0 0 0.4rem 0.6rem;
  border: 2px solid var(--seat);
  border-radius: 1.1rem;
}

.said-by path { stroke-width: 18 }
