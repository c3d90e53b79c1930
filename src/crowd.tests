// A vote center has thousands of styles that balance. Those that are in no explanation mustn't keep
// anyone waiting, whether it's their piles, their notes or their recounts that keep them out.
import random { Rng }
import ./counts_file
import ./findings { Finding }
import ./helpers { Ballots, example_rules, style_text }
import ./rules { Rules }
import ./rules_file

const piles: List<Text> = ["voted", "emergency", "provisional", "spoiled", "unused"]

// The example's rules, with more ways for a ballot to end up in another style.
fn missorting_rules(edit rng: Rng) -> Rules {
  var text = "{example_rules}"
  for pile in rng.sample(piles[1..], 1 + rng.below(2)) {
    text.add("mistake: Missorted\ntoo low: {pile}\ntoo high in other style: {pile}\n")
    text.add("ballots: 1, 2, 3\n")
    if rng.chance(0.6) { text.add("fits note: {["spoil", "jam"][rng.below(2)]}\n") }
  }

  var office = rules_file.parse(text)
  for edit mistake in office.mistakes {
    if rng.chance(0.5) { mistake.survives_recount = false }
  }

  office
}

// The seed chooses the small piles, the notes and the recounts. The box grows with the style's id,
// so no two styles have the same counts.
fn crowd_member(seed: Int, id: Int, slips: Int) -> Text {
  var rng = random.new(seed)
  (emergency, provisional, spoiled) = (rng.below(4), rng.below(4), rng.below(3))
  truth = Ballots { voted: 60 + id, emergency, provisional, spoiled }
  notes = "note: {spoiled} spoil in {id}\nnote: {rng.below(2)} jam in {id}\n"

  var counts = [truth.voted, truth.emergency, truth.provisional, truth.spoiled, truth.unused]
  for _ in 0..slips {
    edit count = counts[rng.below(piles.size)]
    count = (count + rng.below(7) - 3).abs()
  }

  var text = style_text(
    "{id}",
    truth,
    voted: counts[0],
    emergency: counts[1],
    provisional: counts[2],
    spoiled: counts[3],
    unused: counts[4],
  )
  for at, pile in piles {
    if rng.chance(0.3) { text.add("recount {pile} in {id}: {counts[at]}\n") }
  }

  text + notes
}

const few = 4

// The first few styles have up to two slips. The crowd that follows them balances, and is of two
// sorts.
fn findings_among(seed: Int, crowd: Size) -> List<Finding> {
  var rng = random.new(seed), text = ""
  office = missorting_rules(edit rng)
  for id in 0..few {
    text.add(crowd_member(rng.below(1_000_000), id, rng.below(3)))
  }

  sorts = [rng.below(1_000_000), rng.below(1_000_000)]
  for id in few..few + crowd { text.add(crowd_member(sorts[id % 2], id, slips: 0)) }
  findings.collect(office, counts_file.parse(office, text), none)
}

// Returns false if the crowd is in some explanation, since thousands could then be in millions.
fn check_crowded_day(seed: Int) -> Bool {
  // Three of each sort are as many as an explanation could name.
  expected = findings_among(seed, crowd: 6)
  found = expected.flat_map(finding => finding.explanations)
  if found.any(one => one.styles().any(style => style >= few)) { return false }

  expect findings_among(seed, crowd: 3_000) == expected
  true
}

// The time limit is the check. A search that goes through every pair of styles takes minutes.
test "styles that are in no explanation change nothing, and take little time" (seed: Int) {
  set_time_limit(30s)
  _ = check_crowded_day(seed)
}

test "on many of those days, the crowd is in no explanation" {
  set_time_limit(120s)
  expect List.filled_by(20, seed => seed).count(seed => check_crowded_day(seed)) >= 5
}

test "a day whose crowd could pass ballots along to no avail takes little time" {
  set_time_limit(30s)
  expect check_crowded_day(196_673_584)
}
