import json { Json }

// The things that can be arranged on a screen.
pub table Block | label: Str {
  interpreter   | "Interpreter"
  captions      | "Captions"
  partner       | "Second interpreter"
  slides        | "Slides"
  speaker       | "Speaker"
  gallery       | "Gallery"
}

pub Block is Json

// An anchor keeps its place for the whole meeting. The other three blocks are the content.
pub fn Block.is_anchor(self) -> Bool { self is :interpreter | :captions | :partner }
