.summary { --gap: .4rem; padding: 1rem 1.25rem; border-radius: var(--radius); background: color-mix(in srgb, var(--verdict) 7%, var(--card)) }
.picture { width: 100%; max-width: 24rem; margin-inline: auto }
