@import "stet/look";

@palette { color: #ffd166; gray: cool }

/* It's always night here. Each view's own styles are in the sheet beside it. */
.dark {
  --background: #0b0d22;
  --foreground: #f1eff9;
  --card: #151833;
  --popover: #1f2346;
  --muted: #242952;
  --muted-foreground: #aeb2d6;
  --accent: #323868;
  --border: #2e3360;
  --secondary: #242952;
  --secondary-foreground: #f1eff9;
  --primary: #ffd166;
  --primary-text: #ffd166;
  --primary-foreground: #15132b;
  --gold: #ffd166;
  --ink: #15132b;
  --destructive: #ff8a8a;
  --radius: 0.7rem;
  --font-heading: "Iowan Old Style", "Palatino Linotype", Palatino, Georgia, serif;
}

@media (prefers-reduced-motion: reduce) {
  *, *::before, *::after {
    animation: none !important;
    transition: none !important;
  }
}

/* The notices go at the bottom left. In a small window they can cover landmarks or the hint. */
.toasts { --toasts-inset: auto auto 0.5rem 1rem }
