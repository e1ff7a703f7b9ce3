@import "stet/look";
@import "./styles/stage.css";

@palette { color: #0f6470; gray: warm }

:root {
  /* Amber always marks what's protected: the interpreters and the captions. */
  --amber: #ffc24b;
}
