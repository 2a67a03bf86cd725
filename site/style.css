@import "stet/look";
@import "./styles/layout.css";
@import "./styles/controls.css";
@import "./styles/picture.css";
@import "./styles/plaque.css";
@import "./styles/gallery.css";
@import "./styles/print.css";

@palette { color: #1d5c5e; gray: warm }

:root {
  --font-heading: "Iowan Old Style", "Palatino Linotype", Palatino, Georgia, serif;
  --paper: #f5eedf;
  --plaque: #fffaee;
  --plaque-edge: #b99a55;
}

@media screen and (prefers-color-scheme: dark) {
  :root { --paper: #171513; --plaque: #231f19; --plaque-edge: #7a6533; }
}
