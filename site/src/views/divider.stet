// The line between two paintings, and their names.
import extra/panes/divider as handle
import ../gallery

// How far across the view it is, from 0.0 to 1.0.
pub var share = 0.5

task start_in_the_middle {
  run while gallery.rival is none

  @share = 0.5
}

// It lies over the picture, so it passes on a click or a turn of the wheel. `width` is the view's,
// in pixels.
pub view Divider(left: Str, right: Str, width: Int, on.tap: PointerEvent, on.turn: PointerEvent) {
  live x = (@share * F64(width)).round().to_int_clamped(0, width)
  var grabbed_at = 0
  var is_dragged = false

  fn jump(event: KeyEvent) {
    match event.key {
      "Home" => @share = 0.0
      "End" => @share = 1.0
      else => return
    }

    event.prevent_default()
  }

  fn slide(pixels: Int) {
    @share = F64((@grabbed_at + pixels).clamp(0, width)) / F64(width)
  }

  <div
    class="seam"
    role="presentation"
    on.click={if not @is_dragged { on.tap(event) }}
    on.keydown={jump(event)}
    on.wheel.prevent={on.turn(event)}
  >
    <p class="name" style.right="{100.0 - @share * 100.0}%">{left}</p>
    <p class="name" style.left="{@share * 100.0}%">{right}</p>
    <handle.Divider
      class="divider"
      label="Divider"
      size={@x}
      least={0}
      most={width}
      style.left="{@share * 100.0}%"
      on.grab={(@grabbed_at, @is_dragged) = (@x, false)}
      on.move={
        slide(value)
        if value.abs() > 3 { @is_dragged = true }
      }
      on.release={}
    />
  </div>
}
