import system { FakeLog, FakeStdout }

test "the demo draws again only what changed" {
  var stdout = FakeStdout.new()
  code = with Console = edit stdout, Log = FakeLog.new() { main() }
  expect code == 0
  expect stdout.out.utf8_lossy() == """
    The manual:
      0              Foreword (see clause 1.2)
      1  clause 1    Assembly
      2  clause 1.1  The frame
      3  step 1      Unfold the legs
      4  figure 1.1  The legs, unfolded
      5  step 2      Tighten the bolts
      6  clause 1.2  The seat
      7  step 1      Slide it on (see figure 1.1)
      8              It bears 100 kg at most
    A new first clause renumbers the clauses and the figure, and the references follow:
      1  clause 1    Safety
      2  clause 2    Assembly
      3  clause 2.1  The frame
      7  clause 2.2  The seat
      5  figure 2.1  The legs, unfolded
      0              Foreword (see clause 2.2)
      8  step 1      Slide it on (see figure 2.1)
    A restart makes a second clause 1:
      10  clause 1    Spare parts
    A lookup finds both:
      1  clause 1    Safety
      10  clause 1    Spare parts
    Moving the frame's section to the first clause changes the references again:
      2  clause 1.1  The frame
      3  step 1      Unfold the legs
      5  step 2      Tighten the bolts
      4  figure 1.1  The legs, unfolded
      7  clause 2.1  The seat
      0              Foreword (see clause 2.1)
      8  step 1      Slide it on (see figure 1.1)
    Removing the figure breaks the reference to it:
      7  step 1      Slide it on (see ???)
    Rows to mend before publishing: [7]

    """
}
