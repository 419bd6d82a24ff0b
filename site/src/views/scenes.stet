// Keeps what the GPU has of each painting in step with the easel and the gallery.
import browser
import ../draw/marker { Marker }
import ../draw/scene { Scene, Shot }
import ../easel
import ../gallery
import ../halves { Half }
import ../picture { Habit }
import ../strata { Tier }
import ./divider

// Each painting has a scene of its own, since deeper paint stands higher.
pub type Scenes { left: Mirror, right: Mirror? = none }

pub fn Scenes.new(canvas: HTMLCanvasElement) -> Scenes {
  Scenes { left: Mirror { half: :left, scene: Scene.new(canvas) } }
}

// The easel shows only her own painting.
pub fn Scenes.catch_up(edit self) {
  @left.catch_up(easel.habits)
  habits = (if easel.mode == :age { gallery.shown?.right?.habits } else { none }) else {
    @right = none
    return
  }

  if @right is none {
    @right = Mirror { half: :right, scene: @left.scene.companion() }
  }

  if edit @right is some(right) { right.catch_up(habits) }
}

pub fn Scenes.draw(self, canvas: HTMLCanvasElement, shot: Shot, marker_on: fn(Half) -> Marker?) {
  if @right is some(right) {
    markers = (marker_on(:left), marker_on(:right))
    @left.scene.draw_beside(right.scene, divider.share, canvas, shot, markers)
  } else {
    @left.scene.draw(canvas, shot, marker_on(:left))
  }
}

// One painting's scene, and what that was last told.
data Mirror {
  half: Half,
  scene: Scene,
  strokes: Strokes? = none,
  dabs_in_hand: Size = 0,
  painting_count: Int = 0,
  report_count: Int = 0,
}

// While these stay the same, the brushwork only needs any new dabs added to it.
data Strokes { changes: Int, top_showing: Tier, habits: [Habit; 3] }

fn Mirror.catch_up(edit self, habits: [Habit; 3]) {
  strokes = Strokes { changes: easel.changes_except_dabs, top_showing: easel.top_showing, habits }
  if @strokes != strokes {
    @scene.brushwork.repaint(picture.layers(easel.picture.dabs, habits)[..=Int(easel.top_showing)])
  } else if @dabs_in_hand < easel.dabs_in_hand {
    in_hand = Int(easel.tier)
    new_dabs = easel.picture.dabs[in_hand][@dabs_in_hand..]
    @scene.brushwork.add(new_dabs, easel.tier, habits[in_hand].thickness)
  }

  (@strokes, @dabs_in_hand) = (strokes, easel.dabs_in_hand)

  if @painting_count != gallery.painting_count { @scene.set_undercoats(gallery.undercoats) }
  if @report_count != gallery.report_count
      and gallery.shown is some(shown)
      and @half.of(shown) is some(report) {
    @scene.set_survey(report.survey)
  }

  (@painting_count, @report_count) = (gallery.painting_count, gallery.report_count)
}
