@import "stet/look";
@import "./styles/layout.css";
@import "./styles/stage.css";
@import "./styles/controls.css";
@import "./styles/picture.css";
@import "./styles/plaque.css";
@import "./styles/see_saw.css";
@import "./styles/gallery.css";
@import "./styles/print.css";

@palette { color: #1d5c5e; gray: warm }
