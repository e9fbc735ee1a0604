// The design that is being worked on.
import ../rules/samples

pub var design = samples.first_design()
pub live layout = @design.layout
pub live track = @layout.track
pub live verdict = @layout.verdict()
