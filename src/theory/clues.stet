// Looks inside the words that aren't explained yet, and proposes rules that could have built them.
import ./echoes { Echoes }
import ./grammar { Grammar }
import ./patterns
import ./rule { Number }
import ./units
import ./widening { Proposal, Widener }

// `unexplained` has to be in order.
pub fn proposals(language: Grammar, echoes: Echoes, unexplained: [Number]) -> List<Proposal> {
  found = patterns.find(language, echoes, unexplained)
  var fits = units.fits(language, unexplained, found)

  // A tie between rules goes to the one that she came upon first.
  fits.sort_by_int(fit => fit.witnesses[0].order)
  widener = Widener(language)
  fits.flat_map(fit => widener.widen(fit))
}
