.help { width: 36rem; }
strong { color: var(--sap); }
p { color: var(--foreground); }
