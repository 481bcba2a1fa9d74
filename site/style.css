@import "stet/look";

@palette { color: #f7c948; gray: cool }

/* Each of these means the same thing wherever it's used. */
:root {
  --font-size: 14px;
  --chosen: #f7c948;
  --safe: #5fd8a0;
  --tight: #ffab5e;
  --trouble: #ff7b82;
  --pickup: #72c3ff;
  --night: #0a1020;
  --panel: #121b30;
  --line: #273452;
  --ink: #e9eefb;
  --faint: #9aa9c8;
}

/* The look's grays give way to the blues of the night. */
:root:has(.dark), .dark {
  --background: var(--night);
  --card: var(--panel);
  --popover: #18233d;
  --muted: #1c2846;
  --secondary: #243254;
  --accent: #243254;
  --border: var(--line);
  --muted-foreground: var(--faint);
}

body { font-variant-numeric: tabular-nums }
h1, h2, h3, p { margin: 0 }

.panel {
  --background: var(--panel);
  min-width: 0;
  padding: 14px 16px;
  border: 1px solid var(--line);
  border-radius: 12px;
  background: var(--panel);
}

.safe { color: var(--safe) }
.tight { color: var(--tight) }
.trouble { color: var(--trouble) }
.pickup { color: var(--pickup) }

@page { size: A4; margin: 12mm }

/* Otherwise the night shows below the last bus sheet, if the browser prints backgrounds. */
@media print {
  :root:has(.printing), body:has(.printing) { background: #fff }
}
