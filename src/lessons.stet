// What some examples teach, and which examples each layout goes by.
import ./layouts { Layout, layout_of }
import ./omissions { Omissions }
import ./rules { Rules }
import ./search { Example }

// Any one example can be made from fixed text alone, so one shows no pattern.
pub const examples_needed = 2

pub type Lesson {
  pub readonly examples: List<Example>,
  pub readonly offered: Rules?,
  pub readonly has_given_up: Bool,  // The search couldn't tell whether a rule fits.
  pub readonly usual: Omissions,
}
  claim (@offered, @has_given_up) == learn(@examples)
  claim is_right_offer(@offered, @has_given_up, @examples)
  claim @usual.are_of(@examples)

// From two examples on, she's offered just the simplest rules that fit, unless the search gave up.
spec fn is_right_offer(offered: Rules?, has_given_up: Bool, examples: [Example]) -> Bool {
  if examples.size < 2 { return offered is none and not has_given_up }
  if has_given_up { offered is none } else { search.are_the_simplest(offered, examples) }
}

pub fn Lesson.new(examples: [Example]) -> Lesson {
  claim result.examples == examples

  (offered, has_given_up) = learn(examples)
  Lesson { examples, offered, has_given_up, usual: Omissions(examples) }
}

// Returns the rules to offer, and whether the search gave up.
fn learn(examples: [Example]) -> (Rules?, Bool) {
  claim is_right_offer(result.0, result.1, examples)

  if examples.size < examples_needed { return (none, false) }
  (search.simplest_rules(examples), false) catch search.GaveUp(_) { (none, true) }
}

pub fn with_layout(examples: [Example], layout: Layout) -> List<Example> {
  examples.filter(example => layout_of(example.original) == layout)
}

// A line's examples are its layout's, if there are two or more. Otherwise they're all the file's.
pub spec fn examples_for(examples: [Example], layout: Layout) -> [Example] {
  own = with_layout(examples, layout)
  if own.size >= 2 { own } else { examples }
}

// What all of the file's examples teach, and what those of each layout do. The lessons are frozen
// so that the versions that are kept for undo can share them.
pub type Lessons { pub readonly of_file: Frozen<Lesson>, of_layouts: Map<Layout, Frozen<Lesson>> }
  claim every layout: Layout {
    if @of_layouts.get(layout) is some(own) {
      own.examples == with_layout(@of_file.examples, layout)
    } else {
      with_layout(@of_file.examples, layout).is_empty()
    }
  }

pub fn Lessons.new() -> Lessons {
  claim result.of_file.examples.is_empty()

  Lessons { of_file: Frozen.of(Lesson([])), of_layouts: Map() }
}

pub fn Lessons.example_count(self, layout: Layout) -> Size {
  claim result == with_layout(@of_file.examples, layout).size

  if @of_layouts.get(layout) is some(own) { own.examples.size } else { 0 }
}

// The layout has enough examples to go by them alone.
pub fn Lessons.is_taught(self, layout: Layout) -> Bool { @example_count(layout) >= examples_needed }

// What a line of this layout goes by.
pub fn Lessons.for_layout(self, layout: Layout) -> read Lesson {
  claim result.examples == examples_for(@of_file.examples, layout)

  if @is_taught(layout) { @of_layouts[layout].value } else { @of_file.value }
}

// The layout has enough examples, but no rule was found that fits them all.
pub fn Lessons.has_conflict(self, layout: Layout) -> Bool {
  @is_taught(layout) and @for_layout(layout).offered is none
}

// Learns from the file's examples again, after a change to those of one layout.
pub fn Lessons.relearn(edit self, examples: [Example], changed: Layout) {
  proved require every layout: Layout {
    layout == changed or with_layout(examples, layout) == with_layout(@of_file.examples, layout)
  }

  claim @of_file.examples == examples

  @of_file = Frozen.of(Lesson(examples))
  own = with_layout(examples, changed)
  if own.is_empty() {
    _ = @of_layouts.swap_remove(changed)
  } else {
    // If they're all the examples that there are, one search does for both.
    @of_layouts[changed] = if own == examples { @of_file } else { Frozen.of(Lesson(own)) }
  }
}
