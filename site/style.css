@import "stet/look";
@import "./styles/frame.css";
@import "./styles/needs.css";
@import "./styles/stage.css";
@import "./styles/arrange.css";
@import "./styles/rehearse.css";

@palette { color: #0f6470; gray: warm }

:root {
  /* Amber always marks what's protected: the interpreters and the captions. */
  --amber: #ffc24b;
}

.block-interpreter, .block-captions, .block-partner { --block: var(--amber); }
.block-slides { --block: #f49a7a; }
.block-speaker { --block: #6fd3c4; }
.block-gallery { --block: #bcaaf0; }
