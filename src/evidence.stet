// Matches guessed mistakes with the day's notes. A note makes a guess likelier, and never
// confirms it.
import ./counts { Counts, StyleId }
import ./explanation { Guess }
import ./role { Role }
import ./rules { FigureId, Rules }

// The notes are added up once, since the search consults them at every step.
pub type Evidence {
  office: read Rules,
  in_whole_day: List<Int>,            // for each incident, the ballots in all its notes
  in_any_style: List<Int>,            // those in notes that name no style
  by_style: List<Map<StyleId, Int>>,  // and those in the other notes
}

pub fn Evidence.new(office: Rules, entered: Counts) -> Evidence {
  var in_whole_day = List.filled(office.figures.size, 0)
  var in_any_style = List.filled(office.figures.size, 0)
  var by_style = List.filled(office.figures.size, Map<StyleId, Int>())
  for note in entered.notes {
    in_whole_day[note.incident] += note.ballots
    if note.style is some(style) {
      by_style[note.incident].get_or_insert(style, 0) += note.ballots
    } else {
      in_any_style[note.incident] += note.ballots
    }
  }

  Evidence { office, in_whole_day, in_any_style, by_style }
}

// Whether the day's notes are enough for the role, whichever styles they name.
pub fn Evidence.may_fit(self, role: Role) -> Bool {
  incident = @office.mistakes[role.mistake].incident else return false
  role.ballots <= @in_whole_day[incident]
}

// For each role, the ballots in the style's own notes that fit it, up to as many as all the roles
// could use. Styles for which these are equal are alike to `fits_notes`.
pub fn Evidence.usable(self, style: StyleId, roles: [Role]) -> List<Int> {
  roles.map(role => {
    incident = @office.mistakes[role.mistake].incident else return 0
    needed = roles.sum(other => if @office.mistakes[other.mistake].incident == some(incident) {
      Int(other.ballots)
    } else {
      0
    })

    min(@noted(incident, style), needed)
  })
}

// Says for each guess whether the notes cover it. A noted ballot can only be used once, so one jam
// doesn't support two mistakes. As many guesses as possible are covered.
pub fn Evidence.fits_notes(self, guesses: [Guess]) -> List<Bool> {
  // Guesses can share out the notes exactly when no group of them needs more ballots than the
  // notes that apply to that group hold (Hall's theorem).
  groups = subsets(List.filled_by(guesses.size, at => at))
  lacking = groups.filter(group => not @has_enough_notes(group.map(at => guesses[at])))
  coverable = groups.filter(chosen => not lacking.any(group => group.all(at => chosen.has(at))))
  covered = coverable.max_by(chosen => chosen.size) else panic("the empty group needs no notes")
  List.filled_by(guesses.size, at => covered.has(at))
}

fn Evidence.has_enough_notes(self, group: [Guess]) -> Bool {
  var sources = List<(FigureId, StyleId?)>()
  for guess in group {
    incident = @office.mistakes[guess.mistake].incident else continue
    for style in [none, some(guess.style), guess.other_style] {
      sources.push_unique((incident, style))
    }
  }

  group.sum(guess => Int(guess.ballots))
    <= sources.sum(((incident, style)) => @noted(incident, style))
}

fn Evidence.noted(self, incident: FigureId, style: StyleId?) -> Int {
  if style is some(id) { @by_style[incident].get(id) else 0 } else { @in_any_style[incident] }
}

fn subsets(items: [Int]) -> List<List<Int>> {
  var found: List<List<Int>> = [[]]
  for item in items { found += found.map(subset => subset + [item]) }
  found
}
