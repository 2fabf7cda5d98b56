.ornament { display: block; width: 100%; height: auto; fill: white; }

.result {
  display: flex;
  flex-direction: column;
  align-items: center;
  justify-content: center;
  gap: 0.6rem;
  padding: 1rem 1.25rem 1.5rem;
  border-radius: 12px;
  outline: none;
  background: radial-gradient(circle at 50% 30%, #3564a8, #1b3563 65%);
  box-shadow: 0 14px 30px rgb(0 0 0 / 40%);
  text-align: center;
}

.result .ornament {
  width: min(17rem, 80%);
  filter: drop-shadow(0 0 10px rgb(190 220 255 / 70%));
  animation: arrive 1.4s ease-out;
}

@keyframes arrive {
  from { opacity: 0; rotate: -90deg; scale: 0.4; }
}

h2 { margin: 0; font: 600 1.35rem/1.3 var(--font-heading); letter-spacing: 0; }
.result h2 { font-size: 1.75rem; }
.result p { margin: 0 0 0.5rem; color: #d5e1f5; }
.result .row { justify-content: center; }
.rating { font-size: 1.6rem; line-height: 1; }

.snowfall { position: fixed; inset: 0; z-index: -1; overflow: hidden; }
.snowfall div { position: absolute; top: -80px; opacity: 0.4; animation: fall linear infinite; }

@keyframes fall {
  to { translate: 3vw calc(100vh + 100px); rotate: 200deg; }
}

.window { margin-top: 1rem; }

.window ul {
  display: grid;
  grid-template-columns: repeat(auto-fill, minmax(7rem, 1fr));
  gap: 0.5rem;
  margin: 0.75rem 0 0;
  padding: 0;
  list-style: none;
}

.window li { margin: 0; }

.window a {
  display: grid;
  justify-items: center;
  gap: 0.2rem;
  padding: 0.25rem 0.5rem 0.6rem;
  border-radius: 3rem 3rem 8px 8px;
  background: linear-gradient(#2b5797, #1b3563);
  color: white;
  font-size: 0.8125rem;
  text-decoration: none;
}

.window a:hover { filter: brightness(1.2); }
