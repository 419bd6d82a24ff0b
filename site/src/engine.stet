// The heavy work runs as WebAssembly, and the paintings stay there. These are the page's ways in.
import ./calendar { Step }
import ./exhibit { Exhibit, Reports }
import ./picture { Dab, Habit }
import ./section { Probe }
import ./subjects/catalog { Subject }
import ./support
import ./survey { Lens }

pub unique type Specimen { exhibit: Exhibit }

export fn paint(subject: Subject) -> List<List<Dab>> { subject.paint() }

export fn begin(take dabs: List<List<Dab>>, habits: [Habit; 3], probe: Probe) -> Specimen {
  Specimen { exhibit: Exhibit.new(support.cells, dabs, habits, probe) }
}

// The page keeps one Specimen for good. Its memory grew with each one that was dropped for another.
export fn begin_again(
  edit specimen: Specimen,
  take dabs: List<List<Dab>>,
  habits: [Habit; 3],
  probe: Probe,
) {
  specimen.exhibit = Exhibit.new(support.cells, dabs, habits, probe)
}

export fn compare_with(edit specimen: Specimen, rival: [Habit; 3]?) {
  specimen.exhibit.compare_with(rival)
}

export fn advance(edit specimen: Specimen) { specimen.exhibit.advance() }

export fn travel(edit specimen: Specimen, step: Step, most_steps: Size) -> Bool {
  specimen.exhibit.travel(step, most_steps)
}

export fn inspect(edit specimen: Specimen, probe: Probe) { specimen.exhibit.inspect(probe) }

export fn report(edit specimen: Specimen, lens: Lens) -> Reports { specimen.exhibit.report(lens) }

export fn undercoats(specimen: Specimen) -> List<u32> { specimen.exhibit.undercoats() }
