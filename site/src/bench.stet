// The beast that's being worked on.
import ./rules/design { Design, Dial }
import ./rules/examples
import ./rules/stance

pub var design = Design {}
pub live mount = stance.mount(@design)

pub fn slide(dial: Dial, value: Int) { @design.set(dial, value) }

pub fn redesign(changed: Design) { @design = changed }

pub fn surprise() { redesign(examples.surprise(Random.below(1_000_000_000))) }
