.notebook :global([role="tablist"]) { margin: 0; padding: 2px 14px 0 }
.notebook :global([role="tabpanel"]) { max-height: max(560px, 100vh - 240px); margin: 0; padding: 0 14px 12px; overflow-y: auto }

@media (max-width: 380px) {
  .notebook :global([role="tablist"]) { justify-content: space-between; gap: 0 }
}
