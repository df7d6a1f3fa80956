@import "stet/look";
@import "./styles/page.css";
@import "./styles/strip.css";
@import "./styles/asking.css";
@import "./styles/review.css";
@import "./styles/lanes.css";
@import "./styles/skills.css";
@import "./styles/editor.css";
@import "./styles/entry.css";
@import "./styles/logbook.css";
@import "./styles/ink.css";

/* A width at which the layout changes is given in px and in em, so that it grows with the browser's font size. */

@palette { color: #1f5fa8; gray: warm; buttons: ink }

:root {
  --radius: 8px;
  --desk: light-dark(#efebe2, #15171a);
  --paper: light-dark(#fffdf8, #1e2125);
  --asphalt: light-dark(#20262e, #0c0d0f);
  --road-paint: #f4bd3a;
  --grid: light-dark(#e4ded0, #33373d);
  --driving: light-dark(#1f5fa8, #6aa9f0);
  --loading: light-dark(#c47a08, #edb04a);
  --pause: light-dark(#25855a, #5cc794);
  --stop: light-dark(#c22b22, #ff8478);
  --yours: light-dark(#7238c4, #c3a1ff);
}
