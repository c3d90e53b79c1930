// What a mistake means for just one of the styles that it involves.
import ./counts { Count, Style }
import ./rules { Rules, Term }

// The part that a style plays in a mistake of a certain size.
pub data Role { mistake: Size, ballots: Count, is_other_style: Bool }

pub fn Role.errors(self, office: Rules) -> [Term] {
  office.mistakes[@mistake].errors_as(@is_other_style)
}

// Whether the mistake can be of this size in the style, and its recounts leave the role possible.
pub fn Role.is_possible_in(self, office: Rules, style: Style) -> Bool {
  office.mistakes[@mistake].amounts.any(amount => amount.ballots_in(style) == @ballots)
    and not office.is_ruled_out(@mistake, style, @is_other_style)
}

// How much too high these roles together leave each of a style's figures.
pub fn excess_of(office: Rules, roles: [Role]) -> List<Int> {
  var by_figure = List.filled(office.figures.size, 0)
  for role in roles {
    for error in role.errors(office) {
      by_figure[error.figure] += if error.sign is :plus { Int(role.ballots) } else { -role.ballots }
    }
  }

  by_figure
}
