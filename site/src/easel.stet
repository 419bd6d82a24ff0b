// The picture that's being worked on.
import ./picture { Habit, Layer }
import ./subjects/estuary

pub var layers: List<Layer> = [
  Layer { habit: Habit { oil: 25, thickness: 25, wait: :month }, dabs: estuary.underpainting() },
  Layer { habit: Habit { oil: 54, thickness: 90, wait: :week }, dabs: estuary.body() },
  Layer { habit: Habit { oil: 30, thickness: 50 }, dabs: estuary.finish() },
]
