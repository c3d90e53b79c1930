// Adds up the whole polling place. The sums are only printed: no verdict rests on them.
import ./counts { Counts }
import ./rules { Rules }

// The sum of each figure's last counts, over all the styles.
pub fn add_up(office: Rules, entered: Counts) -> List<Int> {
  List.filled_by(office.figures.size, id => entered.styles.sum(style => Int(style.values[id])))
}
