import shading { vec2 }
import ./habits { Manner }
import ./picture { Layer }
import ./subjects/catalog { Subject }
import ./support
import ./swatches { wash }

const cells = Lattice { columns: 10, rows: 10 }

const dabs: List<List<Dab>> = [
  [wash],
  [wash],
  [Dab { ..wash, from: vec2(1, 1), to: vec2(1, 1), radius: 3 }],
]

const first_probe = Probe { place: vec2(1, 1), reach: 3 }

fn hasty() -> Exhibit { Exhibit.new(cells, dabs, Manner.hasty.habits(), first_probe) }

fn go(edit exhibit: Exhibit, step: Step) {
  while not exhibit.travel(step, 7) {}
}

// The report is of a painting that knows nothing of histories or exhibits.
fn expect_as_alone(report: Report, manner: Manner, step: Step) {
  var painting =
    Painting.new(cells, [0, 1, 2].map(k => Layer { habit: manner.habits()[k], dabs: dabs[k] }))
  for _ in 0..step { painting.advance() }
  expect report.habits == manner.habits() and report.survey == Survey.of(painting, :strain)
  if report.findings is some(findings) { expect findings == Findings.of(painting) }
  seam = report.section.seam
  expect report.section.left.strata[2] == painting.strata.stratum(2, seam.cell)
  if report.section.crack is some(crack) { expect painting.diagnoses.has(crack) }
}

type Move = play(u8) | go_to(Step) | set_out(Step, u8) | compare_with(Manner?) | click(u8)

test "whatever she does, both sides are as they'd be alone, at one age" (moves: [Move; 7]) {
  set_time_limit(4m)
  var exhibit = hasty(), step = 0, rival: Manner? = none
  for move in moves {
    match move {
      :play(steps) => {
        for _ in 0..steps { exhibit.advance() }
        step = min(step + steps, calendar.last_step)
      }
      :go_to(wanted) => {
        go(edit exhibit, wanted)
        step = wanted
      }
      :set_out(wanted, steps) => if exhibit.travel(wanted, steps) { step = wanted }
      :compare_with(chosen) => {
        exhibit.compare_with(chosen.map(manner => manner.habits()))
        rival = chosen
      }
      :click(at) => exhibit.inspect(Probe { place: vec2(F32(at % 5), F32(at / 5 % 5)), reach: 1 })
    }

    reports = exhibit.report(:strain)
    expect_as_alone(reports.left, :hasty, step)
    if move is :go_to(_) { expect (reports.right is none) == (rival is none) }
    if reports.right is some(right) {
      expect_as_alone(right, rival else never, step)
      expect right.findings is not none and reports.left.findings is not none
    }
  }
}

test "a newcomer is hidden until it has caught up, and her painting keeps its age" {
  var exhibit = hasty()
  go(edit exhibit, 100)
  alone = exhibit.report(:lamp)
  exhibit.compare_with(Manner.oily.habits())
  expect not exhibit.travel(100, 99) and exhibit.report(:lamp) == alone
  expect exhibit.travel(100, 1) and exhibit.report(:lamp).right?.survey.step == 100
}

test "a twin that comes late is cut through her crack, and another painter through its nearest" {
  var exhibit = hasty()
  while exhibit.report(:lamp).left.section.crack is none { exhibit.advance() }
  go(edit exhibit, 1200)
  expect exhibit.report(:lamp).left.section
    != section.cut(exhibit.left.history.present, vec2(1, 1), 3)

  rival = each(Manner.hasty, :reckless)
  exhibit.compare_with(rival.habits())
  go(edit exhibit, 1200)
  reports = exhibit.report(:lamp)
  nearest = section.cut((exhibit.right else never).history.present, vec2(1, 1), 3)
  expect reports.right?.section == if rival == :hasty { reports.left.section } else { nearest }
}

fn crack_counts(exhibit: Exhibit) -> (Int, Int) {
  right = exhibit.right else never
  (exhibit.left.history.present.film.cracks.size, right.history.present.film.cracks.size)
}

test "the hasty and careful estuaries have the same cracks by a roundabout route" {
  set_time_limit(15m)
  var exhibit =
    Exhibit.new(support.cells, Subject.estuary.paint(), Manner.hasty.habits(), first_probe)
  exhibit.compare_with(Manner.careful.habits())
  for year in [300, 1, 100, 0, 36] { go(edit exhibit, calendar.step_at(year)) }
  go(edit exhibit, exhibit.step() - 1)
  expect crack_counts(exhibit).1 == 3
  go(edit exhibit, exhibit.step() - 1)
  expect crack_counts(exhibit).1 == 0

  go(edit exhibit, calendar.step_at(30))
  while exhibit.step() < calendar.last_step { exhibit.advance() }
  expect crack_counts(exhibit) == (30_415, 29_001)
}
