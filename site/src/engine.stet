// The heavy work runs as WebAssembly, and the painting stays there. These are the page's ways in.
import ./findings { Findings }
import ./painting { Painting }
import ./picture { Dab, Layer }
import ./section { Probe, Section }
import ./subjects/catalog { Subject }
import ./support
import ./survey { Lens, Survey }

pub unique type Specimen { painting: Painting }

export fn paint(subject: Subject) -> List<List<Dab>> { subject.paint() }

export fn begin(layers: [Layer]) -> Specimen {
  Specimen { painting: Painting.new(support.cells, layers) }
}

export fn advance(edit specimen: Specimen) { specimen.painting.advance() }

export fn examine(specimen: Specimen, lens: Lens) -> Survey { Survey.of(specimen.painting, lens) }

export fn undercoats(specimen: Specimen) -> List<u32> { survey.undercoats(specimen.painting) }

export fn cut(specimen: Specimen, take probe: Probe) -> (Section, Probe) {
  found = probe.cut(specimen.painting)
  (found, probe)
}

export fn sum_up(specimen: Specimen) -> Findings { Findings.of(specimen.painting) }
