@import "stet/look";

@palette { color: #f2c572; gray: cool }

:root {
  --night: #111c30;
  --deep: #0a1220;
  --ink: #25324a;
  --paper: #fbf7ee;
  --gold: #f2c572;
  --good: #86e0b3;
  --bad: #ff9d8f;
  --faint: #a5b4cd;
  --glass: rgb(255 255 255 / 6%);
  --font-heading: "Iowan Old Style", "Palatino Linotype", Palatino, Georgia, "Liberation Serif", serif;
  --radius: 10px;
}

/* The page is always dark, and the look's grays become the blues of a winter night. */
:root.dark {
  --background: var(--night);
  --card: #1a2a45;
  --popover: #1a2a45;
  --secondary: #283c5c;
  --muted: #1d2e4a;
  --accent: #283c5c;
  --muted-foreground: var(--faint);
}

html {
  /* What's scrolled to stays clear of the status bar, and a new scroll bar doesn't move the boards. */
  scroll-padding-top: 6rem;
  scrollbar-gutter: stable;
}

body {
  min-height: 100dvh;
  background: radial-gradient(50% 70% at 50% 0%, #223a5e, var(--night)) var(--night);
}

/* Each punch has a color, which it keeps on every board. Its number is always shown too. */
.ink-0 { --punch: #d93a4a; }
.ink-1 { --punch: #1f6fd6; }
.ink-2 { --punch: #14875a; }
.ink-3 { --punch: #8a45d1; }
.ink-4 { --punch: #c25e00; }
.ink-5 { --punch: #0b8193; }
.ink-6 { --punch: #c72f8f; }
.ink-7 { --punch: #6b7410; }
.ink-miss { --punch: #5f6673; }

@keyframes pop {
  from { scale: 0; }
  70% { scale: 1.25; }
}

@media (prefers-reduced-motion: reduce) {
  * { animation: none !important; transition: none !important; }
}
