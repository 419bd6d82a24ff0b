import ./swatches { Patches, lean, patchy, rich, swatch }

// How many steps of ageing it took.
fn go(edit history: History, step: Step) -> Int {
  var steps = 0
  while not history.is_ready_for(step) {
    history.approach(step, 1)
    steps += 1
  }

  history.arrive(step)
  steps
}

fn straight_to(take painting: Painting, step: Step) -> Painting {
  while painting.step < step { painting.advance() }
  painting
}

type Move = play(u8) | go_to(Step) | set_out(Step, u8)

test "by any route, a painting is what it would be if it had aged straight there" (
  layers: [Patches; 3],
  moves: [Move; 6],
) {
  set_time_limit(4m)
  fresh = patchy(layers)
  var history = History.new(fresh), expected = 0
  for move in moves {
    match move {
      :play(steps) => {
        for _ in 0..steps { history.advance() }
        expected = min(expected + steps, calendar.last_step)
      }
      :go_to(step) => {
        _ = go(edit history, step)
        expected = step
      }
      :set_out(step, steps) => history.approach(step, steps)
    }

    expect history.present == straight_to(fresh, expected)
  }
}

test "an age that was reached, by playing or by a jump, is under 60 steps away" {
  set_time_limit(4m)
  var history = History.new(swatch([rich, lean]))
  if each(true, false) {
    for _ in 0..1200 { history.advance() }
  } else {
    expect go(edit history, 1200) == 1200
  }

  // Even a milestone takes one call, to copy it.
  for (step, work) in [(1199, 59), (0, 1), (1200, 1), (59, 59), (61, 1), (100, 39), (101, 1)] {
    expect go(edit history, step) == work
  }
}

test "a change of mind keeps the work that's still of use" {
  var history = History.new(swatch([rich, lean]))
  history.approach(1200, 50)
  expect go(edit history, 55) == 5
}
