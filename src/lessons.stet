// What some examples teach.
import ./omissions { Omissions }
import ./rules { Rules }
import ./search { Example }

// Any one example can be made from fixed text alone, so one shows no pattern.
pub const examples_needed = 2

pub type Lesson {
  pub readonly examples: List<Example>,
  pub readonly offered: Rules?,
  pub readonly has_given_up: Bool,  // The search couldn't tell whether a rule fits.
  pub readonly usual: Omissions,
}
  claim (@offered, @has_given_up) == learn(@examples)
  claim is_right_offer(@offered, @has_given_up, @examples)
  claim @usual.are_of(@examples)

// From two examples on, she's offered just the simplest rules that fit, unless the search gave up.
spec fn is_right_offer(offered: Rules?, has_given_up: Bool, examples: [Example]) -> Bool {
  if examples.size < 2 { return offered is none and not has_given_up }
  if has_given_up { offered is none } else { search.are_the_simplest(offered, examples) }
}

pub fn Lesson.new(examples: [Example]) -> Lesson {
  claim result.examples == examples

  (offered, has_given_up) = learn(examples)
  Lesson { examples, offered, has_given_up, usual: Omissions(examples) }
}

// Returns the rules to offer, and whether the search gave up.
fn learn(examples: [Example]) -> (Rules?, Bool) {
  claim is_right_offer(result.0, result.1, examples)

  if examples.size < examples_needed { return (none, false) }
  (search.simplest_rules(examples), false) catch search.GaveUp(_) { (none, true) }
}

// There are enough examples, but no rule was found that fits them all.
pub fn Lesson.has_conflict(self) -> Bool { @offered is none and @examples.size >= examples_needed }
