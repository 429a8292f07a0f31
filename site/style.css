@import "stet/look";

@palette { color: #25634e; gray: warm }

:root {
  --font-heading: "Iowan Old Style", "Palatino Linotype", Palatino, Georgia, "Liberation Serif", serif;
  --radius: 10px;
  --paper: light-dark(#faf6ec, #16211e);
  --ink: #18302a;

  /* Each of these means one thing, on the hillside and in the panel alike. */
  --light: #ffffff;
  --medium: #a5e1f7;
  --heavy: #ffb866;
  --wind: #0f5f8c;
  --shape: #7b3fc4;
  --yours: #d6293e;
  --clue: #ffe03d;
  --string: #4a2c12;
  --wind-text: light-dark(#0f5f8c, #7cc8f2);
  --yours-text: light-dark(#c01f34, #ff8f9b);
}

body { background: var(--paper) }
h1, h2 { font-family: var(--font-heading) }

.light-weight { --weight: var(--light) }
.medium-weight { --weight: var(--medium) }
.heavy-weight { --weight: var(--heavy) }
.yours { --tone: var(--yours) }
.wind { --tone: var(--wind) }
.shape { --tone: var(--shape) }
