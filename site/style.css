@import "stet/look";
@import "./styles/layout.css";
@import "./styles/controls.css";
@import "./styles/picture.css";

@palette { color: #1d5c5e; gray: warm }

:root {
  --font-heading: "Iowan Old Style", "Palatino Linotype", Palatino, Georgia, serif;
}
