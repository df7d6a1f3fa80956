@import "stet/look";
@import "./styles/page.css";
@import "./styles/rule_card.css";
@import "./styles/lead.css";
@import "./styles/strip.css";
@import "./styles/pins.css";
@import "./styles/asking.css";
@import "./styles/review.css";
@import "./styles/lanes.css";
@import "./styles/skills.css";
@import "./styles/editor.css";
@import "./styles/entry.css";
@import "./styles/logbook.css";
@import "./styles/contrast_and_paper.css";

/* The page's layout changes at widths that are given in both px and em, so they grow with the browser's
   font size and never shrink. The two dialogs with forms also stack their fields at 22em. That's in em
   alone, since only large type makes a 360 px window so narrow. */

@palette { color: #1f5fa8; gray: warm; buttons: ink }

:root {
  --radius: 8px;
  --desk: light-dark(#efebe2, #15171a);
  --paper: light-dark(#fffdf8, #1e2125);
  --asphalt: light-dark(#20262e, #0c0d0f);
  --road-paint: #f4bd3a;
  --grid: light-dark(#e4ded0, #33373d);
  --driving: light-dark(#1f5fa8, #6aa9f0);
  --loading: light-dark(#c47a08, #edb04a);
  --pause: light-dark(#25855a, #5cc794);
  --stop: light-dark(#c22b22, #ff8478);
  --yours: light-dark(#7238c4, #c3a1ff);
}
