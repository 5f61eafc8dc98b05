import system { FakeLog, FakeStdout }

test "the button in the menu isn't the toolbar's own, so it keeps its margin" {
  var stdout = FakeStdout.new()
  code = with Console = edit stdout, Log = FakeLog.new() { main() }
  expect code == 0
  expect stdout.out.utf8_lossy().trim() == """
    <form>
      display: flex  (rule 3: form, .toolbar)
        <div toolbar>
          display: grid  (rule 4: .toolbar)
            <button>
              color: black  (rule 0: button)
              margin: 0  (rule 1: .toolbar > button)
            <menu>
                <button danger>
                  color: red  (rule 2: form .danger)
                  margin: 4px  (rule 0: button)
    """
}
