small { grid-column: 1 / -1; color: var(--muted-foreground); font-size: 0.85rem }

.supply-margins { display: grid; grid-template-columns: repeat(auto-fill, minmax(max(11rem, 30%), 1fr)); gap: 0.75rem }
