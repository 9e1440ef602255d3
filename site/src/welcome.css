.welcome {
  position: absolute;
  inset: 8% 0 42%;
  display: grid;
  place-content: center;
  justify-items: center;
  gap: clamp(0.5rem, 2vw, 1.25rem);
  pointer-events: none;
}

p {
  max-width: 20em;
  margin: 0;
  background: #2a1b17;
  box-shadow: 0 0 1.2em 1em #2a1b17;
  border-radius: 2em;
  color: #fbeed6;
  font: italic clamp(1.05rem, 2.9vw, 2.6rem) / 1.25 var(--font-heading);
  text-align: center;
  text-wrap: balance;
}

button { position: relative; border: 1px solid #ffd77a77; background: #241a18; pointer-events: auto; }
button:hover { background: #3a2a24; }
