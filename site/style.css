@import "stet/look";

@palette { color: #8b8cf8 }

:root {
  --font-heading: "Iowan Old Style", "Palatino Linotype", Palatino, Georgia, serif;
  --night: #090b1c;
  --panel: #131733;
  --line: #2a3060;
  --ink: #eef0ff;
  --faint-ink: #a6acd6;
  --castor: #5fe0e6;
  --pollux: #ffb45e;
  --gold: #ffd94f;
  --good: #8df0a6;
  --bad: #ff7d8e;

  /* Slower time is redder, as light is when it climbs away from a star. */
  --rate-4: #1e3d6b;
  --rate-3: #433f8c;
  --rate-2: #713a85;
  --rate-1: #9a3357;
  --rate-0: #2b0a16;
}

/* The look's own controls and dialogs take the colors of the night sky. */
.page.dark {
  --background: var(--panel);
  --card: var(--panel);
  --popover: var(--panel);
  --secondary: #232958;
  --accent: #2e3570;
  --muted: #232958;
  --border: var(--line);
  --muted-foreground: var(--faint-ink);
}

/* Tiles of different sizes keep the stars from forming a pattern. */
body {
  color: var(--ink);
  background:
    radial-gradient(1px 1px at 40px 60px, #fffb, #0000) 0 0 / 173px 191px,
    radial-gradient(1px 1px at 130px 20px, #bcf9, #0000) 0 0 / 251px 137px,
    radial-gradient(1.6px 1.6px at 220px 170px, #ffec, #0000) 0 0 / 389px 311px,
    radial-gradient(60rem 40rem at 25% 45%, #1d1a4a, #0000) no-repeat,
    var(--night);
}

.castor { --twin: var(--castor) }
.pollux { --twin: var(--pollux) }

.panel { padding: 0.8rem 1rem; border: 1px solid var(--line); border-radius: 0.9rem; background: var(--panel) }

.panel h3 {
  margin: 0 0 0.4rem;
  color: var(--faint-ink);
  font: 600 0.7rem var(--font-sans);
  letter-spacing: 0.12em;
  text-transform: uppercase;
}
