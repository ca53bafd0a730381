import system { FakeLog, FakeStdout }

test "the demo reports one of each kind of finding" {
  var stdout = FakeStdout.new()
  code = with Console = edit stdout, Log = FakeLog.new() { main() }
  expect code == 0
  expect stdout.out.utf8_lossy() == """
    Entry 1, Hanan el-Cheikh, should be Ḥanān al-Shaykh, by ḥ a n long-a n case-ending article-sun sh a y kh case-ending.
    Entry 2, Jubrān Khalīl Jubrān, should be Kahlil Gibran, as the person prefers.
    Entry 4, Ḥasan, should be Ḥassān, by ḥ a s s long-a n case-ending.
    Entry 5, Samar, can't be checked: the name needs a vowel mark on letters 1 (س), 2 (م).
    Entries [0, 1] write one name as Ḥanān al-Shaykh and Hanan el-Cheikh.
    Entries [3, 4] are different names, but share Ḥasan.

    """
}
