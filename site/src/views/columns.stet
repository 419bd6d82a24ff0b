// A part of the side panel that each painting has its own of.
import ../exhibit { Report, Reports }
import ../halves { Half }

pub view Columns(shown: Reports, part: view(Half, Report)) {
  live is_pair = shown.right is not none

  <div class="halves" class.pair={@is_pair}>
    for half in Half.all {
      if half.of(shown) is some(report) {
        <div class="half {half.name}">
          if @is_pair { <h3>{half.painter(report.habits)}</h3> }
          part(half, report)
        </div>
      }
    }
  </div>
}
