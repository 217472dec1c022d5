.practice { display: flex; align-items: start; gap: 0.5rem; font-weight: 700 }
p { margin: 0 0 0.5rem; padding: 0.25rem 0.8rem }
.tag { background: var(--ink); color: var(--paper) }
button { flex: none; height: 3rem; margin-bottom: 0.5rem; border: none; font-size: 1rem; font-weight: 700 }
.pass { background: var(--good-tint); color: var(--good) }
.pass.bruising { background: var(--bad-tint); color: var(--bad-ink) }

/* On a phone, the longest pass still shares the tag's line, so the hint stays where it is. */
@media (max-width: 480px), (max-height: 500px) {
  .practice { gap: 0.25rem; font-size: 0.78rem }
  p { margin-bottom: 0.3rem; padding: 0.2rem 0.45rem }
  button { margin-bottom: 0.3rem }
}
