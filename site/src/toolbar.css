.tools { display: flex; gap: 0.35rem; }

button { border-color: #c9984a44; background: #ffffff08; font-size: 1rem; }
button:hover:enabled { background: #ffffff1a; }
button[aria-pressed="true"]:enabled { background: var(--brass); color: #24140a; }

/* The putter, the four guesses and the rest are set a little apart. */
button:is(:nth-child(2), :nth-child(6)) { margin-left: min(1.5vw, 0.9rem); }

@media (max-width: 72rem), (max-height: 30rem), (orientation: portrait) {
  .tools { gap: 0.2rem; width: min(100%, 34rem); }
  button { flex: 1; flex-direction: column; gap: 0.1rem; min-width: 0; height: 3rem; padding: 0; font-size: 0.85rem; }
}

@media (max-height: 30rem) and (orientation: landscape) {
  .tools { display: grid; grid-template-columns: repeat(4, 1fr); }
  .tools button { margin: 0; }
}
