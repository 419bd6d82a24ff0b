// One painting at any age. Ageing only goes forward, so copies are kept along the way, and going
// back means ageing again from the nearest of them.
import ./calendar { Step }
import ./painting { Painting }

// A copy is kept at every so many steps. Closer ones would be quicker, and take more memory.
const spacing = 60

// `present` is the painting that's shown. It stays as it is while a `traveler` goes ahead to
// another age.
pub type History {
  pub readonly present: Painting,
  traveler: Painting? = none,
  milestones: List<Painting>,
}
  // Each of them is just what ageing the new painting straight to that step would give.
  claim are_milestones(@milestones)
  claim is_aged_from(@present, @milestones[0])
  claim if @traveler is some(traveler) { is_aged_from(traveler, @milestones[0]) }

spec fn are_milestones(paintings: [Painting]) -> Bool {
  paintings.size > 0 and every number, painting in paintings {
    painting.step == number * spacing and is_aged_from(painting, paintings[0])
  }
}

pub spec fn aged_alone(fresh: Painting, steps: Size) -> Painting {
  if steps == 0 { return fresh }
  a_step_older(aged_alone(fresh, steps - 1))
}

fn a_step_older(take painting: Painting) -> Painting {
  painting.advance()
  painting
}

pub spec fn is_aged_from(painting: Painting, fresh: Painting) -> Bool {
  identical(painting, aged_alone(fresh, painting.step))
}

pub spec fn History.fresh(self) -> Painting { @milestones[0] }

pub fn History.new(take fresh: Painting) -> History {
  require fresh.step == 0
  claim identical(result.fresh(), fresh) and result.present.step == 0

  History { present: fresh, milestones: [fresh] }
}

pub fn History.advance(edit self) {
  claim @present.step == min(old @present.step + 1, calendar.last_step)
  claim identical(@fresh(), old @fresh())

  take_step(edit @present, edit @milestones)
}

// Whether `arrive` can go to this step now.
pub fn History.is_ready_for(self, step: Step) -> Bool {
  @present.step == step or @traveler?.step == step
}

// Does up to `most_steps` of the ageing that it takes to be ready for a step.
pub fn History.approach(edit self, step: Step, most_steps: Size) {
  claim identical(@present, old @present) and identical(@fresh(), old @fresh())

  if @is_ready_for(step) { return }
  var traveler = @set_out_for(step)
  for _ in 0..min(step - traveler.step, most_steps) { take_step(edit traveler, edit @milestones) }
  @traveler = traveler
}

// The oldest painting at hand that isn't past a step.
fn History.set_out_for(edit self, step: Step) -> Painting {
  milestone = @milestones[min(step / spacing, @milestones.size - 1)]
  nearest = if milestone.step <= @present.step <= step { @present.step } else { milestone.step }
  if take @traveler.take() is some(traveler) and nearest <= traveler.step <= step {
    return traveler
  }

  if nearest == @present.step { @present } else { milestone }
}

pub fn History.arrive(edit self, step: Step) {
  require @is_ready_for(step)
  claim @present.step == step and identical(@fresh(), old @fresh())

  traveler = @traveler.take() else return
  if traveler.step == step { @present = traveler }
}

fn take_step(edit painting: Painting, edit milestones: List<Painting>) {
  proved require are_milestones(milestones) and is_aged_from(painting, milestones[0])
  claim are_milestones(milestones) and identical(milestones[0], old milestones[0])
  claim is_aged_from(painting, milestones[0])
  claim painting.step == min(old painting.step + 1, calendar.last_step)

  if painting.step == calendar.last_step { return }
  painting.advance()
  prove identical(painting, a_step_older(old painting))
  if painting.step == milestones.size * spacing { milestones.push(painting) }
}
