@import "stet/look";

@palette { color: #ffc94d }

:root {
  color-scheme: dark;
  --font-sans: "Johnston", "Gill Sans", "Gill Sans MT", Seravek, Calibri, "Liberation Sans", sans-serif;
  --font-heading: var(--font-sans);
  --font-size: 16px;
  --radius: 10px;

  --night: #0b1029;
  --panel: #131a3c;
  --room: #18204a;
  --masonry: #2a3470;
  --enamel: #2743b8;
  --ticklish: #a82a6c;
  --lamp: #ffc94d;
  --alarm: #e0261c;
  --you: #ff8cc3;
  --snore: #d9ccff;

  background: var(--night);
}

body { background: none; }

/* In one column the loops scroll under the buttons and the map, which mustn't hide the focus. */
@media (max-width: 900px) { :root { scroll-padding-bottom: 96px; } }
@media (max-width: 900px) and (orientation: portrait) { :root { scroll-padding-top: 45dvh; } }

@media (max-width: 900px) and (orientation: portrait) {
  :root:has(.workshop) { scroll-padding-bottom: 140px; }
}

/* The look's widgets take their colors from these. */
.app {
  --background: var(--night);
  --muted-foreground: #a9b2de;
  --card: var(--panel);
  --popover: var(--panel);
  --muted: var(--room);
  --secondary: var(--masonry);
  --accent: var(--masonry);
  --border: var(--masonry);
  --input: #6672b8;
}

/* Toasts go over the sky, where they cover no controls. */
.toasts { --toasts-inset: 8.5rem auto auto 1.25rem; }

@media (prefers-reduced-motion: reduce) {
  * { animation: none !important; transition: none !important; }
}

.sound-giggle { --line: var(--you); }
.sound-footsteps { --line: #ffb020; }
.sound-keys { --line: #35d0e8; }
.sound-dog { --line: #5fd068; }
.sound-washer { --line: #6b93ff; }
.sound-clock { --line: #a8d84a; }
.sound-cat { --line: #b98cff; }
.sound-pipes { --line: #f5794f; }
.sound-tap { --line: #58b4ff; }
