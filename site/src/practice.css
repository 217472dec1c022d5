.practice { display: flex; gap: 0.5rem; font-weight: 700 }
p { margin: 0 0 0.5rem; padding: 0.25rem 0.8rem }
.tag { background: var(--ink); color: var(--paper) }
