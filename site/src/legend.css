ul { display: grid; gap: 0.35rem; margin: 0.6rem 0 0; padding: 0; }
li { display: flex; align-items: center; gap: 0.7rem; margin: 0; line-height: 1.2; }
span { color: var(--muted-foreground); }
strong { color: var(--foreground); }
canvas { flex: none; width: 2.75rem; height: 2.75rem; border-radius: 0.3rem; background: #dfb271; }
