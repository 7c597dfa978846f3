import system { FakeLog, FakeStdout }

test "apollo goes last, and gemini keeps the shared address" {
  var stdout = FakeStdout.new()
  code = with Console = edit stdout, Log = FakeLog.new() { main() }
  expect code == 0
  expect stdout.out.utf8_lossy() == """
    Deleting apollo, while storage is down:
      marked apollo
      marked apollo/lander
      marked plans.pdf
      couldn't run erase-blob for plans.pdf
    An upload lands midway:
      marked photo.png
      couldn't run erase-blob for photo.png
    Why apollo is stuck:
      apollo waits for apollo/lander, then cleanup close-billing
      apollo/lander waits for plans.pdf, photo.png
      plans.pdf waits for cleanup erase-blob (attempt 1 failed: "storage is down"; retry at 10)
      photo.png waits for cleanup erase-blob (attempt 1 failed: "storage is down"; retry at 15)
    Storage is back:
      ran erase-blob for plans.pdf
      removed plans.pdf
      ran erase-blob for photo.png
      removed photo.png
      removed apollo/lander
      ran close-billing for apollo
      removed apollo
    gemini still has 192.0.2.7

    """
}
