// Number fields, for placing a block or sizing a screen exactly and without dragging.
import ../rules/arrangement { max_side, min_side }
import ../rules/geometry { Rect }
import ../state/editor
import ../state/workspace

pub view BlockFields() {
  live wish = editor.wish

  <div
    class="fields block-{editor.selected.name}"
    role="group"
    aria-labelledby="selected-block"
    key={editor.selected}
  >
    <b id="selected-block">{editor.selected.label}</b>
    <Field
      id="block-fields"
      label="From left"
      amount={@wish.x}
      on.set={editor.place(Rect { ..@wish, x: value })}
    />
    <Field label="From top" amount={@wish.y} on.set={editor.place(Rect { ..@wish, y: value })}/>
    <Field
      label="Width"
      amount={@wish.width}
      on.set={editor.place(Rect { ..@wish, width: value })}
    />
    <Field
      label="Height"
      amount={@wish.height}
      on.set={editor.place(Rect { ..@wish, height: value })}
    />
  </div>
}

pub view ScreenFields() {
  live screen = workspace.screen

  <div class="fields">
    <Field
      label="Window width"
      amount={@screen.width}
      least={min_side}
      on.set={workspace.resize(value, @screen.height)}
    />
    <Field
      label="Window height"
      amount={@screen.height}
      least={min_side}
      on.set={workspace.resize(@screen.width, value)}
    />
  </div>
}

// A number that's out of range is taken as the nearest one that isn't.
view Field(label: Str, amount: Int, on.set: Int, least: Int = 0, ...input) {
  <label>
    {label}
    <input inputmode="numeric" value={amount} on.change={on.set(value.clamp(least, max_side))} .../>
  </label>
}
