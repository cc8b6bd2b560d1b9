p { color: var(--foreground); }
strong { color: var(--brass); }
