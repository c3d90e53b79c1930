// Finds the simplest combinations of known mistakes that would explain a style's gaps. It finds
// their patterns first, and then the styles that fit them.
import ./balance { Gaps, is_zero }
import ./casting { Casting }
import ./counts { Counts, StyleId }
import ./evidence { Evidence }
import ./explanation { Explanation, Guess, SortKey, max_mistakes }
import ./moves { Moves }
import ./patterns { Finder }
import ./rules { Rules }

pub type Search {
  pub readonly office: read Rules,
  pub readonly entered: read Counts,
  gaps: List<Gaps>,
  notes: Evidence,
  moves_by_gaps: Map<Gaps, Moves>,
  casting: Casting,
}

pub fn Search.new(office: Rules, entered: Counts) -> Search {
  gaps = entered.styles.map(style => balance.gaps_of(office, style))
  var styles_by_gaps = Map<Gaps, List<StyleId>>()
  for style, its_gaps in gaps { styles_by_gaps.get_or_insert(its_gaps, []).push(style) }

  notes = Evidence.new(office, entered)
  moves_by_gaps = Map.of_pairs(
    styles_by_gaps.map((its_gaps, styles) => (its_gaps, Moves.new(office, entered, styles, notes)))
  )
  caster = Casting.new(office, entered, styles_by_gaps)
  Search { office, entered, gaps, notes, moves_by_gaps, casting: caster }
}

// Returns the explanations of a style that has gaps, likeliest first.
pub fn Search.explain(edit self, style: StyleId) -> List<Explanation> {
  require not is_zero(@gaps[style])
  claim every found in result {
    explanation.explains(@office, @entered, found.guesses)
      and found.guesses.any(guess => guess.names(style))
  }

  ranked = @simplest(style).sorted_by(found => @rank(found))
  for found in ranked {
    if not explanation.is_exact(@office, @entered, found.guesses)
        or not found.guesses.any(guess => guess.names(style)) {
      panic("the search proposed an explanation that fails its check")
    }
  }

  ranked
}

// Keeps a longer explanation only if it has fewer unnoted mistakes than every shorter one.
// Otherwise each real suspect would come with hundreds of roundabout ways to the same gaps.
fn Search.simplest(edit self, style: StyleId) -> List<Explanation> {
  finder = Finder {
    office: @office,
    gaps: @gaps[style],
    moves: Moves.new(@office, @entered, [style], @notes),
    moves_by_gaps: @moves_by_gaps,
  }

  var kept = List<Explanation>()
  for size in 1..=max_mistakes {
    max_unnoted = kept.map(found => found.unnoted() - 1).min() else size
    if max_unnoted < 0 { break }

    var proposed = Set<List<Guess>>()
    for pattern in finder.find(size, max_unnoted) {
      @casting.fill(@notes, pattern, style, max_unnoted, edit proposed)
    }

    for guesses in proposed {
      kept.push(Explanation { guesses, fits_notes: @notes.fits_notes(guesses) })
    }
  }

  kept
}

// The fewest unnoted mistakes come first, then the fewest mistakes, then the most styles settled,
// and then the order of the rules decides.
fn Search.rank(self, found: Explanation) -> (Int, Int, Int, List<SortKey>) {
  settled = found.styles().count(style => not is_zero(@gaps[style]))
  (found.unnoted(), found.guesses.size, -settled, found.guesses.map(guess => guess.sort_key()))
}
