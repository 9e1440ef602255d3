.downloads { display: grid; gap: 0.5rem; margin-top: 1rem; }
