.life { display: flex; align-items: center; gap: 0.5rem; padding: 0 1.25rem 0.6rem; }
.life button { flex: none; }

#years { display: flex; gap: 2px; overflow-x: auto; scrollbar-width: thin; scroll-padding-inline: 2.5rem; }

#years button {
  min-width: 2rem;
  padding-inline: 0.4rem;
  background: #ffffff0c;
  font-variant-numeric: tabular-nums;
  outline-offset: -2px;
}

#years button:hover { background: #ffffff2a; }

/* A long life doesn't fit across a phone, so the year that's playing is held in sight. */
#years button[aria-current="true"] {
  position: sticky;
  inset-inline: 0;
  background: var(--sap);
  color: #2a1e08;
  outline-color: #2a1e08;
}

@media (forced-colors: active) {
  #years button[aria-current="true"] { text-decoration: underline; }
}

@media (max-width: 52rem) {
  .life { padding: 0 0.75rem 0.4rem; }
}
