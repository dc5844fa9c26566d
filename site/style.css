@import "stet/look";

@palette { color: #ffb454; gray: cool }

/* It's always night in orbit, so the page is dark whatever the device prefers. */
:root {
  color-scheme: dark;
  --radius: 10px;
  --space: #060a16;
  --panel: #0e1526;
  --raised: #182238;
  --line: #27334f;
  --text: #e8edf7;
  --faint: #9aa8c4;
  --gold: #ffc857;
  --ice: #7fdcff;
  --good: #5fe3a1;
  --bad: #ff7d7d;
}

body { background: var(--space); color: var(--text) }

/* A nut has the color of its place on the job list. */
.nut-0 { --nut: #5cc8ff }
.nut-1 { --nut: #ffb454 }
.nut-2 { --nut: #ff8ad4 }
.nut-3 { --nut: #a5e85b }
.nut-4 { --nut: #b69cff }
.nut-5 { --nut: #4fe8d3 }
.nut-6 { --nut: #fff08a }

.clockwise { --way: white }
.counterclockwise { --way: #ff3049 }

/* Toasts would cover the main button in their usual corner. */
.toasts { --toasts-inset: 4.5rem 23rem auto auto }
@media (max-width: 50rem) {
  .toasts { --toasts-inset: 6.5rem 1rem auto auto }
}

.keepsakes { justify-content: center }

/* The look's grays are warmer than this page. */
.app { --secondary: var(--raised); --muted: var(--raised); --accent: var(--raised); --popover: var(--raised) }
