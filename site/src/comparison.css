.comparison { min-width: 0; scroll-margin-top: 5rem }
h2 { font-size: 1.35rem }
strong { color: var(--primary-text) }
.tree-caption { padding-bottom: 0.3rem; border-bottom: 1px solid var(--border) }
