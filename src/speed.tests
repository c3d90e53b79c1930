// Guards against long waits at a vote center with thousands of styles. The time limits are the
// checks: a search that goes through every pair of styles takes minutes. test/speed.sh times the
// built program.
import random { Rng }
import ./balance
import ./counts { Counts }
import ./counts_file
import ./findings { Finding, collect }
import ./helpers { Ballots, agree_some_piles, example_counts, example_rules, style_text }
import ./rules { Rules }
import ./rules_file
import ./sample_rules { scanner_rules }

// The first wait: a style with a slip could have traded ballots with any other.

// The example's rules, sometimes with a mistake whose size is different in every style, and
// sometimes with nothing but a mix-up to explain a gap in the check-ins.
fn vote_center_rules(edit rng: Rng) -> Rules {
  counted_twice = "mistake: Counted twice\ntoo high: voted\nballots: all scanned\n"
  var office = rules_file.parse(example_rules + if rng.chance(0.5) { counted_twice } else { "" })
  if rng.chance(0.3) {
    office.mistakes.retain(
      mistake => not mistake.label.contains("without being checked in")
        and not mistake.label.contains("checked in twice")
    )
  }

  office
}

// Most styles balance. A dozen have a small slip, which on some days is always in one direction.
fn vote_center_counts(edit rng: Rng, styles: Size) -> Counts {
  var slips = List.filled(styles, [0, 0, 0]), parts = List<Text>()
  sizes: List<Int> = if rng.chance(0.5) { [1, 2] } else { [-2, -1, 1, 2] }
  for _ in 0..12 {
    slips[rng.below(styles)][rng.below(3)] += sizes[rng.below(sizes.size)]
  }

  for id, slip in slips {
    (voted, emergency) = (5 + rng.below(100), rng.below(4))
    truth = Ballots { voted, emergency, unused: 197 - voted - emergency }
    parts.push(
      style_text(
        "{id}",
        truth,
        checkins: voted + emergency + truth.provisional + slip[0],
        scanned: voted + slip[1],
        voted: voted + slip[2],
      )
    )
  }

  for incident in ["mixup", "jam"] {
    for _ in 0..rng.below(4) {
      place = if rng.chance(0.5) { " in {rng.below(styles)}" } else { "" }
      parts.push("note: 1 {incident}{place}")
    }
  }

  example_counts(parts)
}

test "a few slips among thousands of styles are explained in good time" (seed: Int) {
  set_time_limit(30s)
  var rng = random.new(seed)
  office = vote_center_rules(edit rng)
  day = vote_center_counts(edit rng, 3_000)
  for finding in collect(office, day, 5) {
    // All these rules can explain a slip in the box's count.
    failing =
      office.equations.filter(one => balance.gap(one, day.styles[finding.style].values) != 0)
    expect not finding.explanations.is_empty() or failing.any(one => one.label == "Voters")
  }
}

test "slips among thousands of styles are explained in good time after recounts too" (seed: Int) {
  set_time_limit(30s)
  var rng = random.new(seed)
  office = vote_center_rules(edit rng)
  var day = vote_center_counts(edit rng, 3_000)
  agree_some_piles(edit rng, office, edit day)
  _ = collect(office, day, 5)
}

// The second wait: a crowd of styles that balance could pass ballots along, if their piles, their
// notes or their recounts didn't keep them out of every explanation.

const piles: List<Text> = ["voted", "emergency", "provisional", "spoiled", "unused"]

// The example's rules, with more ways for a ballot to end up in another style.
fn missorting_rules(edit rng: Rng) -> Rules {
  var text = "{example_rules}"
  for pile in rng.sample(piles[1..], 1 + rng.below(2)) {
    text.add("mistake: Missorted\ntoo low: {pile}\ntoo high in other style: {pile}\n")
    text.add("ballots: 1, 2, 3\n")
    if rng.chance(0.6) { text.add("fits note: {["spoil", "jam"][rng.below(2)]}\n") }
  }

  var office = rules_file.parse(text)
  for edit mistake in office.mistakes {
    if rng.chance(0.5) { mistake.survives_recount = false }
  }

  office
}

// The seed chooses the small piles, the notes and the recounts. The box grows with the style's id,
// so no two styles have the same counts.
fn crowd_member(seed: Int, id: Int, slips: Int) -> Text {
  var rng = random.new(seed)
  (emergency, provisional, spoiled) = (rng.below(4), rng.below(4), rng.below(3))
  truth = Ballots { voted: 60 + id, emergency, provisional, spoiled }
  notes = "note: {spoiled} spoil in {id}\nnote: {rng.below(2)} jam in {id}\n"

  var counts = [truth.voted, truth.emergency, truth.provisional, truth.spoiled, truth.unused]
  for _ in 0..slips {
    edit count = counts[rng.below(piles.size)]
    count = (count + rng.below(7) - 3).abs()
  }

  var text = style_text(
    "{id}",
    truth,
    voted: counts[0],
    emergency: counts[1],
    provisional: counts[2],
    spoiled: counts[3],
    unused: counts[4],
  )
  for at, pile in piles {
    if rng.chance(0.3) { text.add("recount {pile} in {id}: {counts[at]}\n") }
  }

  text + notes
}

const few = 4

// The first few styles have up to two slips. The crowd that follows them balances, and is of two
// sorts.
fn findings_among(seed: Int, crowd: Size) -> List<Finding> {
  var rng = random.new(seed), text = ""
  office = missorting_rules(edit rng)
  for id in 0..few {
    text.add(crowd_member(rng.below(1_000_000), id, rng.below(3)))
  }

  sorts = [rng.below(1_000_000), rng.below(1_000_000)]
  for id in few..few + crowd { text.add(crowd_member(sorts[id % 2], id, slips: 0)) }
  collect(office, counts_file.parse(office, text), none)
}

// Returns false if the crowd is in some explanation, since thousands could then be in millions.
fn check_crowded_day(seed: Int) -> Bool {
  // Three of each sort are as many as an explanation could name.
  expected = findings_among(seed, crowd: 6)
  found = expected.flat_map(finding => finding.explanations)
  if found.any(one => one.styles().any(style => style >= few)) { return false }

  expect findings_among(seed, crowd: 3_000) == expected
  true
}

test "styles that are in no explanation change nothing, and take little time" (seed: Int) {
  set_time_limit(30s)
  _ = check_crowded_day(seed)
}

test "on many of those days, the crowd is in no explanation" {
  set_time_limit(120s)
  expect List.filled_by(20, seed => seed).count(seed => check_crowded_day(seed)) >= 5
}

test "a day whose crowd could pass ballots along to no avail takes little time" {
  set_time_limit(30s)
  expect check_crowded_day(196_673_584)
}

// Each shortage could have passed through any two styles that balance, if only the last step
// weren't ruled out.
test "a trade that a recount rules out isn't tried through every pair of other styles" {
  set_time_limit(30s)
  office = rules_file.parse("""
    {scanner_rules}
    mistake: Misfiled
      too low: voted
      too high in other style: voted
    """)
  boxes = [11] + List.filled(10, 9) + List.filled(3_000, 10)
  styles = List.filled_by(boxes.size, id => "style: {id}\nscanned: 10\nvoted: {boxes[id]}\n")
  day = counts_file.parse(office, styles.join("") + "recount voted in 0: 11")
  expect collect(office, day, 5).map(finding => finding.explanations.size) == List.filled(11, 0)
}
