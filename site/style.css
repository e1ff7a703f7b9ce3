@import "stet/look";
@import "./styles/blocks.css";
@import "./styles/frame.css";
@import "./styles/needs.css";
@import "./styles/stage.css";
@import "./styles/warnings.css";
@import "./styles/arrange.css";
@import "./styles/rehearse.css";
@import "./styles/share.css";
@import "./styles/sheet.css";

@palette { color: #0f6470; gray: warm }
