/* Each block's color. Amber always marks what's protected: the interpreters and the captions. */
:root { --amber: #ffc24b; }

.block-interpreter, .block-captions, .block-partner { --block: var(--amber); }
.block-slides { --block: #f49a7a; }
.block-speaker { --block: #6fd3c4; }
.block-gallery { --block: #bcaaf0; }
