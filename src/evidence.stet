// Matches guessed mistakes with the day's notes. A note makes a guess likelier, and never
// confirms it.
import ./counts { Counts, Note }
import ./explanation { Guess }
import ./rules { Rules }

// Says for each guess whether the notes cover it. A noted ballot can only be used once, so one jam
// doesn't support two mistakes. As many guesses as possible are covered.
pub fn fits_notes(office: Rules, entered: Counts, guesses: [Guess]) -> List<Bool> {
  // Guesses can share out the notes exactly when no group of them needs more ballots than the
  // notes that apply to that group hold (Hall's theorem).
  coverable = subsets(List.filled_by(guesses.size, at => at)).filter(chosen => {
    subsets(chosen).all(group => has_enough_notes(office, entered, group.map(at => guesses[at])))
  })

  covered = coverable.max_by(chosen => chosen.size) else panic("the empty group needs no notes")
  List.filled_by(guesses.size, at => covered.has(at))
}

fn has_enough_notes(office: Rules, entered: Counts, group: [Guess]) -> Bool {
  noted = entered.notes.sum(note => {
    if group.any(guess => applies(office, note, guess)) { Int(note.ballots) } else { 0 }
  })

  group.sum(guess => Int(guess.ballots)) <= noted
}

fn applies(office: Rules, note: Note, guess: Guess) -> Bool {
  office.mistakes[guess.mistake].incident == some(note.incident)
    and (note.style is not some(style) or guess.names(style))
}

fn subsets(items: [Int]) -> List<List<Int>> {
  var found: List<List<Int>> = [[]]
  for item in items { found += found.map(subset => subset + [item]) }
  found
}
