// The painting is aged in WebAssembly, and stays there. These are the page's ways in.
import ./painting { Painting }
import ./picture { Layer }
import ./support
import ./survey { Survey }

pub unique type Specimen { painting: Painting }

export fn begin(layers: [Layer]) -> Specimen {
  Specimen { painting: Painting.new(support.cells, layers) }
}

export fn advance(edit specimen: Specimen) { specimen.painting.advance() }

export fn examine(specimen: Specimen) -> Survey { Survey.of(specimen.painting) }

export fn undercoats(specimen: Specimen) -> List<u32> { survey.undercoats(specimen.painting) }
