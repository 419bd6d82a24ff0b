// The lamp as it's shown over the picture, to be dragged or moved by the keys.
import icons { Icon }
import page
import shading { Vec2, vec2 }
import ../lamp { Lamp }

var lamp = Lamp.new()

pub live place = @lamp.place()

// Tells the lamp the time, and what it has to keep clear of. Call this at each frame.
pub fn update(window: Vec2, seconds: F64) {
  @lamp.update(window, seconds)
  if page.rect(".stage") is some(stage) and page.rect(".zoomable-buttons") is some(buttons) {
    (right, bottom) = (stage.x + stage.width, stage.y + stage.height)
    @lamp.set_buttons(vec2(F32(right - buttons.x), F32(bottom - buttons.y)))
  }
}

pub view LampHandle() {
  var is_held = false

  <button
    class="lamp plain"
    aria-label="Lamp"
    title="Drag the lamp, or move it with the arrow keys"
    style.left="{@place.x * 100}%"
    style.top="{@place.y * 100}%"
    on.pointerdown={@is_held = true}
    on.pointermove={if @is_held { @lamp.move(vec2(F32(event.dx), F32(event.dy))) }}
    on.pointerup={@is_held = false}
    on.pointercancel={@is_held = false}
    on.keydown.left.prevent={@lamp.move(vec2(-30, 0))}
    on.keydown.right.prevent={@lamp.move(vec2(30, 0))}
    on.keydown.up.prevent={@lamp.move(vec2(0, -30))}
    on.keydown.down.prevent={@lamp.move(vec2(0, 30))}
  >
    <Icon name={icons.lightbulb}/>
  </button>
}
