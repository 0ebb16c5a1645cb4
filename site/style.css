@import "stet/look";

@palette { color: #14606b; gray: warm }

:root {
  --font-heading: "Iowan Old Style", "Palatino Linotype", Palatino, Charter, Georgia, "Liberation Serif", serif;
  --font-size: 16px;
  --radius: 10px;
  --paper: light-dark(#faf7f0, #151a1c);
  --sheet: light-dark(#ffffff, #1d2427);
  --well: light-dark(#f5f2ea, #262f33);
  --summer: light-dark(#96590a, #f0bb62);
  --winter: light-dark(#38588f, #9db9ec);
  --daylight: light-dark(#fdfaf1, #242d31);
  --dark: light-dark(#eee9dd, #161c20);
  --gale: light-dark(#4f6fae45, #8fb0f040);
  --stranded: light-dark(#2563d9, #7fb0ff);
  --duty: light-dark(#b4ada1, #646c70);
  --relief: light-dark(#b0479c, #e08ad0);
  --date-span: light-dark(#f5c761, #a87c22);
}

body { background: var(--paper) }

h1, h2, h3, p, figure, dl, dd { margin: 0 }
h1, h2 { font-family: var(--font-heading); font-weight: 600; letter-spacing: -0.01em; text-wrap: balance }
h1 { font-size: clamp(1.9rem, 4.5vw, 2.7rem); line-height: 1.12 }
h2 { font-size: 1.5rem; line-height: 1.2 }

.page {
  box-sizing: border-box;
  display: grid;
  grid-template-columns: minmax(0, 1fr);
  align-content: start;
  gap: 2rem;
  width: 100%;
  max-width: 74rem;
  margin-inline: auto;
  padding: clamp(1.25rem, 4vw, 3rem) clamp(1rem, 3vw, 2rem) 4rem;
}

.page.slim { max-width: 54rem }

.eyebrow {
  color: var(--primary-text);
  font-size: 0.8rem;
  font-weight: 650;
  letter-spacing: 0.09em;
  text-transform: uppercase;
}

.lede { max-width: 44rem; color: var(--muted-foreground); font-size: 1.125rem; line-height: 1.55 }

.panel {
  --background: var(--sheet);
  display: grid;
  grid-template-columns: minmax(0, 1fr);
  align-content: start;
  gap: 1rem;
  padding: clamp(1rem, 2.5vw, 1.5rem);
  border: 1px solid var(--border);
  border-radius: 14px;
  background: var(--sheet);
}

/* A checkbox or a radio button whose whole card can be pressed. */
.choice {
  display: flex;
  align-items: center;
  gap: 1rem;
  padding: 1rem 1.25rem;
  border: 1px solid var(--border);
  border-radius: 14px;
  background: var(--sheet);
  cursor: pointer;
}

.choice:hover { border-color: var(--input) }
.choice:has(:checked) { border-color: var(--primary); background: var(--selected); box-shadow: 0 0 0 1px var(--primary) }
.choice > input { flex: none; margin: 0 }
.choice > svg { flex: none; width: 1.6rem; height: 1.6rem; color: var(--primary-text) }
.choice .words { display: grid; flex: 1; gap: 0.2rem }
.choice small { color: var(--muted-foreground); font-size: 0.9rem; font-weight: 400 }

.summer { --season: var(--summer) }
.winter { --season: var(--winter) }

/* The three fates differ in shape as well as in colour. */
.mark { display: inline-block; flex: none; box-sizing: border-box; width: 14px; height: 14px; border-radius: 50% }
.mark[data-fate="kept"] { background: var(--success-mark) }
.mark[data-fate="online"] { border: 2px solid var(--winter); border-bottom-width: 5px; border-radius: 2px }

.mark[data-fate="lost"] {
  border-radius: 0;
  background: var(--destructive);
  clip-path: polygon(20% 4%, 50% 34%, 80% 4%, 96% 20%, 66% 50%, 96% 80%, 80% 96%, 50% 66%, 20% 96%, 4% 80%, 34% 50%, 4% 20%);
}

.bare-list { display: grid; grid-template-columns: minmax(0, 1fr); gap: 1rem; margin: 0; padding: 0; list-style: none }
.bare-list > li { margin: 0 }

.legend { display: flex; flex-wrap: wrap; gap: 0.3rem 1rem; color: var(--muted-foreground); font-size: 0.82rem }
.legend > span { display: inline-flex; align-items: center; gap: 0.4rem }
.key { width: 1.1rem; height: 0.7rem; border-radius: 2px }
.key.gale { background: var(--gale) }
.key.duty { background: var(--duty) }
.key.relief { background: var(--relief) }

/* A bead is one night away. */
.bead { flex: none; box-sizing: border-box; width: 10px; height: 10px; border-radius: 50% }
.bead[data-cause="planned"] { border: 2px solid var(--foreground); background: var(--sheet) }
.bead[data-cause="timetable"] { background: var(--foreground) }
.bead[data-cause="gale"] { border-radius: 1px; background: var(--stranded); rotate: 45deg }
