.page, main { display: flex; flex-direction: column; gap: 1rem; }
.page { isolation: isolate; max-width: 86rem; margin-inline: auto; padding: 1rem clamp(1rem, 3vw, 2.5rem) 3rem; }

.boards { display: grid; grid-template-columns: repeat(3, 1fr); gap: 1.5rem clamp(1rem, 2vw, 2rem); }
.pair { grid-template-columns: repeat(2, minmax(0, 28rem)); justify-content: center; }

@media (max-width: 56rem) {
  .boards { grid-template-columns: repeat(2, 1fr); }
  .boards > :global(#practice) { grid-column: 1 / -1; justify-self: center; width: min(100%, 28rem); }
}

@media (max-width: 37rem) {
  .boards { grid-template-columns: minmax(0, 28rem); justify-content: center; }
}
