dl { margin: 0; }
dl div { display: flex; justify-content: space-between; align-items: baseline; padding: 0.1rem 0; }
.sum { border-top: 1px solid #c9984a44; font-weight: 700; }
dd { margin: 0; color: var(--brass); font-size: 1.1rem; }
p { margin: 0.5rem 0 0; color: var(--muted-foreground); font-size: 0.95rem; line-height: 1.35; }
