// Puts the report together from its sections.
import ./listing
import ./program { Program }
import ./sampler
import ./samples { MaxSteps, Sample }
import ./savings
import ./stages { Stages }
import ./tables

fn rotated_listing(rotated: Program) -> Text {
  has_copies = rotated.blocks.any(block => block.purpose is :repeats(_))
  if has_copies { listing.annotated(rotated) } else { "No loop has a test to rotate.\n" }
}

// With --rotate-loops, the tables describe the rotated program, so that's shown first. Without it,
// they point out what it would save.
fn analysis_sections(stages: Stages) -> Text {
  Stages { original, loops, optimized, .. } = stages
  if stages.rotated is some(rotated) {
    opening = "ROTATED PROGRAM\n\n{rotated_listing(rotated)}\n"
    "{opening}ANALYSIS\n\n{tables.render(rotated, optimized, loops, held_back: Set())}"
  } else {
    held_back = savings.from_rotating(original, optimized, loops)
    "ANALYSIS\n\n{tables.render(original, optimized, loops, held_back)}"
  }
}

const max_edges_listed = 5

// Returns what ends the report after the runs that were picked. That's nothing if they miss no
// edge, or if the program has no inputs to vary.
fn describe_missed(code: Program, picked: [Sample]) -> Text {
  missed = sampler.missed_edges(code, picked)
  if missed.is_empty() or picked.all(sample => sample.inputs.is_empty()) { return "" }

  listed = missed.first_items(max_edges_listed).map(((from, to)) => listing.edge(code, from, to))
  rest_count = missed.size - listed.size
  rest = if rest_count > 0 { " and {rest_count.with_commas()} more" } else { "" }
  "\nNo run above takes {listed.join(", ")}{rest}. Use --run to try other inputs.\n"
}

fn sample_runs(stages: Stages, given_inputs: [Map<Text, Int>], max_steps: MaxSteps) -> Text {
  original = stages.original
  new_code = stages.optimized.program
  if given_inputs.is_empty() {
    picked = sampler.pick_samples(original, new_code, max_steps)
    samples.render(original, picked) + describe_missed(original, picked)
  } else {
    runs = given_inputs.map(inputs => samples.compare(original, new_code, inputs, max_steps))
    samples.render(original, runs)
  }
}

pub fn new_listing(stages: Stages) -> Text { listing.annotated(stages.optimized.program) }

// There's a sample run for each of `given_inputs`. If there are none, some are picked.
pub fn whole(stages: Stages, given_inputs: [Map<Text, Int>], max_steps: MaxSteps) -> Text {
  var text = analysis_sections(stages)
  text.add("\nNEW PROGRAM\n\n{new_listing(stages)}")
  text.add("\nSAMPLE RUNS\n{sample_runs(stages, given_inputs, max_steps)}")
  text
}
