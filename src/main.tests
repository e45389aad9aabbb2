// Runs the real main on a simulated machine, for the tests in end_to_end/, which has a file for
// each subject.
import server/scenarios

pub const example = embed "../example/"

// Runs a test's commands on a machine whose working folder has a copy of the example.
pub fn with_example(scene: fn()) { scenarios.run(main, autostart: false, files: example, scene) }
