@import "stet/look";
@import "./styles/frame.css";
@import "./styles/plan.css";
@import "./styles/overlay.css";
@import "./styles/panel.css";
@import "./styles/messages.css";
@import "./styles/phone.css";
@import "./styles/paper.css";

@palette { color: #b9472a; gray: warm }

:root {
  --radius: 8px;
  --paper: light-dark(#efeadf, #1d201c);
  --paper-line: light-dark(#e2dccd, #272b26);
  --grass: light-dark(#6aa65c, #35603a);
  --grass-stripe: light-dark(#72ad63, #3a673f);
  --fence: light-dark(#27401f, #b9d3ad);
  --track: light-dark(#c4502f, #b34a2d);
  --ink: #20261d;
  --alarm: #e11d48;
  --tape-a: #ffd43b;
  --tape-b: #8be0ff;
}
