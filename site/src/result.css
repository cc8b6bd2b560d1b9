dl { margin: 0; }
dl div { display: flex; justify-content: space-between; align-items: baseline; padding: 0.3rem 0; }
dd { margin: 0; color: var(--brass); font-size: 1.25rem; }
p { margin: 0.5rem 0 0; color: var(--muted-foreground); font-size: 0.95rem; line-height: 1.35; }
