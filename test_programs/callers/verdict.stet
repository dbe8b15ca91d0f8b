// A caller that only reads the verdict.

import onestack { Analysis, Declarations, Timing }

fn main() -> u8 {
  var declared = Declarations.new()
  _ = declared.add_job("motor", 10, 32, timing: Timing { gap: 10, work: 2 })
  if Analysis.of(declared).verdict is :safe { 0 } else { 1 }
}
