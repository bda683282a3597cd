@import "stet/look";

@palette { color: #3fd0c9 }

:root {
  --font-heading: "Iowan Old Style", "Palatino Linotype", Palatino, Georgia, "Liberation Serif", serif;
  --panel: #0a222e;
  --line: #27495a;
  --gold: #f3d29b;
  --scar: #ff5f45;
  --chosen: #ffc25e;
  --match: #7ff0a8;
  --lane-height: 3.7rem;
  --bench-margin: 1rem;
  --dock-margin: 0.5rem;
}

@media (width < 44rem) {
  :root {
    --lane-height: 3.35rem;
  }
}

/* The look's own surfaces are tinted to match the sea. */
.dark {
  --background: #05141d;
  --card: #0d2b39;
  --popover: #0d2b39;
  --secondary: #1a4254;
  --accent: #1a4254;
  --muted: #12333f;
  --border: #27495a;
  --muted-foreground: #a9c0ca;
}

body {
  min-height: 100dvh;
  background: radial-gradient(120% 40rem at 50% 0, #0e3a4a, transparent) no-repeat #05141d;
}

.verdict-apart,
.verdict-too_short,
.verdict-poor {
  --verdict: #9db4bf;
}

.verdict-promising {
  --verdict: #d6b8ff;
}

.verdict-convincing {
  --verdict: var(--match);
}

@media (prefers-reduced-motion: reduce) {
  * {
    animation: none !important;
    transition: none !important;
  }
}
