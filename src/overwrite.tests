import system { FakeDisk }

test "an --out that can't be read isn't taken for one that holds no samples"
    with Fs, Disk, FileInfo, FileControl = FakeDisk.new() {
  Fs.files["out"] = copy "name,x,y,value\nA,0,0,10\nB,20,0,30\nC,0,20,20\n".bytes
  expect looks_like_input("out")
  Disk.open.answer_next(:failed(:denied))
  expect looks_like_input("out") fails io.Error { reason: :denied, .. }
}
