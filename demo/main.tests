import system { FakeLog, FakeStdout }

const report = """
    Does the box warm up?
      chip + sun + fan + draft
        sign: positive, negative or zero
        kept: chip + fan + sun
        set aside: draft, as draft is negligible beside chip
        open: chip against fan
        to settle: Which is larger in size, |chip| + |sun| or fan?
        to settle: What is the sign of draft?
    And if the chip gives off more than two fans remove?
      chip + sun + fan + draft
        sign: positive
        relies on: draft is negligible beside chip
        margin: a ratio above 2 is enough
        kept: chip + fan + sun
        set aside: draft, as draft is negligible beside chip
    What does opening a window change?
      (chip + sun + fan + draft) - (chip + sun + fan)
        sign: positive, negative or zero
        kept: draft
        to settle: What is the sign of draft?
    Could the sun dwarf the fan?
        circular: fan is negligible beside sun; fan is larger than sun
    """

test "the demo prints its report" {
  var stdout = FakeStdout.new()
  code = with Console = edit stdout, Log = FakeLog.new() { main() }
  expect code == 0
  expect stdout.out.utf8_lossy() == "{report}\n"
}
