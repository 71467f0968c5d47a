.controls {
  display: flex;
  flex-wrap: wrap;
  align-items: center;
  justify-content: center;
  gap: 0.75rem 2rem;
  margin-top: 0.4rem;
}

.actions {
  justify-content: center;
}

.actions button {
  min-width: 6.5rem;
}

/* A high-contrast theme has its own colors for these. */
@media (forced-colors: none) {
  .segmented, .actions button:not(.primary) {
    background: var(--velvet);
  }

  .controls [aria-pressed="true"], .actions button:not(.primary):hover {
    background: var(--lit-velvet);
  }
}
