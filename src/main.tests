// The tests of the whole command are in command/, with a file for each subject.
import system { FakeDisk }
import server/scenarios

// Runs `scene` on a simulated machine that has the real main.
pub fn with_machine(scene: fn()) { scenarios.run(main, autostart: false, scene) }

test "an --out that can't be read isn't taken for one that holds no samples"
    with Fs, Disk, FileInfo, FileControl = FakeDisk.new() {
  Fs.files["out"] = copy "name,x,y,value\nA,0,0,10\nB,20,0,30\nC,0,20,20\n".bytes
  expect looks_like_samples("out")
  Disk.open.answer_next(:failed(:denied))
  expect looks_like_samples("out") fails io.Error { reason: :denied, .. }
}
