.life { display: flex; align-items: center; gap: 0.5rem; padding: 0 1.25rem 0.6rem; }

@media (max-width: 52rem) {
  .life { padding-inline: 0.75rem; }
}
