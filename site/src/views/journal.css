h3 { margin: 12px 0 2px; font-size: 1.05rem }

.entries { margin: 0; padding: 0; list-style: none; font-size: 0.8rem; line-height: 1.3 }
li { display: flex; justify-content: space-between; align-items: center; gap: 6px; margin: 0; padding: 3px 0 3px 4px; border-bottom: 1px solid var(--edge) }
li[aria-current="true"] { background: #fdeec6 }
button { flex: none }
em { font-style: normal }
