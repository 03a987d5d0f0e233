// The tests of the whole command are in command/, with a file for each subject.
import server/scenarios

// Runs `scene` on a simulated machine that has the real main.
pub fn with_machine(scene: fn()) { scenarios.run(main, autostart: false, scene) }
