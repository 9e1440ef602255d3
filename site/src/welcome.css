.welcome {
  position: absolute;
  inset: 8% 0 42%;
  display: grid;
  place-content: center;
  pointer-events: none;
}

.plaque {
  display: grid;
  justify-items: center;
  gap: 0.5em;
  padding: 0.6em 1em 0.7em;
  border: 1px solid #8d7767;
  border-radius: 10px;
  background: #241d1c;
  box-shadow: 4px 8px 12px #0007;
  font-size: clamp(0.95rem, 2.3vw, 2.1rem);
}

p {
  max-width: 17em;
  margin: 0;
  color: #fbeed6;
  font: italic 1em / 1.25 var(--font-heading);
  text-align: center;
  text-wrap: balance;
}

button { color: var(--sap); font-size: 0.9rem; pointer-events: auto; }
