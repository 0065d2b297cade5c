@import "stet/look";

@palette { color: #17695a; gray: warm }

:root {
  --font-heading: "Iowan Old Style", "Palatino Linotype", Palatino, Georgia, serif;
  --desk: light-dark(#efe9dc, #141311);
  --paper: light-dark(#fffdf7, #201e1b);
  --paper-margin: light-dark(#faf5e8, #272420);
  --rule: light-dark(#e6dfcd, #38342d);
  --margin-rule: light-dark(#e8b4a4, #6a4339);
  --ink: light-dark(#2c2923, #e9e4d8);
  --pencil: light-dark(#736c5e, #a09888);
  --amount: light-dark(#1d56b0, #8fb8f8);
  --name: light-dark(#8a3a9b, #dda6ea);
  --answer: light-dark(#14614f, #7fd8bf);
  --operator: light-dark(#a3510d, #eeb06c);
  --problem: light-dark(#b3301f, #f5988a);
  --highlighter: light-dark(#ffd84d, #a07d14);
  --thread: light-dark(#c98a00, #f2c14e);
}

body { background: var(--desk); color: var(--ink) }

/* This keeps the caret from being scrolled under the bars. */
html { scroll-padding-block: 4.5rem 6rem }

.toasts { --toasts-inset: auto 1rem 5rem auto }
