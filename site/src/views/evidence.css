details { margin: 0; padding: 0; border: 0 }
summary { justify-content: space-between; width: 100%; padding: 8px 0; font-size: 0.82rem; font-weight: 400; line-height: 1.35 }
summary::after { flex: none; margin-inline: 4px 3px }
details :global(.entries) { max-height: 220px; overflow-y: auto }
details[open] summary { font-weight: 600 }
