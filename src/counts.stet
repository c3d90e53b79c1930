// What the poll workers enter: each ballot style's figures, and the day's notes.
import ./entries
import ./rules { FigureId, Rules }

// Far more than any election has, and small enough that sums of counts can't overflow.
pub const max_count = 999_999_999

pub type Count = Int where 0 <= it <= max_count

// A position in `Counts.styles`.
pub type StyleId = Size

// `values` has the last count of each of the rules' figures. An incident's is the total of this
// style's notes of that incident. `earlier` has each recounted figure's other counts, oldest first.
pub data Style { name: Text, values: List<Count>, earlier: Map<FigureId, List<Count>> = Map() }

// The first count, and then each recount.
pub fn Style.counts_of(self, figure: FigureId) -> List<Count> {
  (@earlier.get(figure) else []) + [@values[figure]]
}

// The figure is a pile whose last two counts are equal. A total is never agreed, since a wrong tape
// reads the same twice.
pub spec fn is_agreed_pile(office: Rules, style: Style, figure: FigureId) -> Bool {
  held = entries.held(style, figure)
  office.figures.get(figure) is some(declared)
    and declared.kind is :pile
    and held.size >= 2
    and held[held.size - 2] == held[held.size - 1]
}

pub fn Style.is_agreed(self, office: Rules, figure: FigureId) -> Bool {
  claim result == is_agreed_pile(office, self, figure)

  @earlier.get(figure) is some(before)
    and before.last() == some(@values[figure])
    and office.figures[figure].kind is :pile
}

// A note has no style if nobody knows which it was, as when a ballot jams inside the scanner.
pub data Note { incident: FigureId, ballots: Count, style: StyleId?, text: Text }

pub data Counts {
  place: Text? = none,
  styles: List<Style> = [],
  notes: List<Note> = [],
  remarks: List<Text> = [],
}

pub fn Counts.has_agreed_pile(self, office: Rules) -> Bool {
  @styles.any(style => style.earlier.any((figure, _) => style.is_agreed(office, figure)))
}

pub fn parse_count(text: Str) -> Count? { Count.of(try text.parse_digits(10)) }
