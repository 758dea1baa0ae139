@import "stet/look";

@palette { color: #5b8fd6; gray: cool }

:root {
  --radius: 12px;
  --font-heading: "Iowan Old Style", "Palatino Linotype", Palatino, Georgia, serif;
  --night: #0e1729;
  --panel: rgb(255 255 255 / 0.045);
  --line: rgb(255 255 255 / 0.14);
  --soft-text: #bcc8dc;
  --north: #86ccff;
  --south: #ffb866;
  --north-ink: #14619f;
  --south-ink: #a24a08;
  --wrong: #c4162a;
  --lamp: #ffe27a;
  --paper: #f5efdf;
  --ink: #25303f;
}

/* The look's own surfaces are gray, so these tint them to suit the night sky. */
:root.dark {
  --background: var(--night);
  --card: #17233b;
  --popover: #17233b;
  --secondary: #25334f;
  --muted: #25334f;
  --accent: #304163;
  --muted-foreground: #a5b3ca;
}

body {
  min-height: 100dvh;
  background:
    radial-gradient(60rem 36rem at 8% 0%, rgb(60 125 205 / 0.26), transparent),
    radial-gradient(56rem 34rem at 96% 8%, rgb(235 135 75 / 0.2), transparent),
    var(--night);
  background-repeat: no-repeat;
}

/* A team has a bright color for the night sky, and a deep one for the paper map. */
.north { --team: var(--north); --team-ink: var(--north-ink) }
.south { --team: var(--south); --team-ink: var(--south-ink) }

h1, h2, h3 { margin: 0; font-family: var(--font-heading) }
h2 { font-size: 1.25rem }
p { margin: 0 }

.panel {
  padding: 1.1rem 1.2rem;
  border: 1px solid var(--line);
  border-radius: 16px;
  background: var(--panel);
}

.eyebrow {
  color: var(--soft-text);
  font-size: 0.78rem;
  font-weight: 600;
  letter-spacing: 0.14em;
  text-transform: uppercase;
}

:is(button, .button).team {
  border-color: transparent;
  background: var(--team);
  color: var(--night);
  font-weight: 600;
}

:is(button, .button).team:hover:not(:disabled) {
  background: color-mix(in srgb, var(--team) 80%, white);
}
