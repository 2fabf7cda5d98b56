svg { flex: none; width: 1.6rem; height: 1.6rem; fill: currentColor; }
