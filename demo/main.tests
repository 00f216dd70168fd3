import system { FakeLog, FakeStdout }

test "science leads in autumn, and literature in spring" {
  var stdout = FakeStdout.new()
  code = with Console = edit stdout, Log = FakeLog.new() { main() }
  expect code == 0
  expect stdout.out.utf8_lossy() == """
    Autumn: 8 loans
      500s   ##### 5
        512  ## 2
        510  # 1
        516  # 1
      800s   ## 2
        823  ## 2
    Spring: 6 loans
      800s   #### 4
        823  ## 2
        821  # 1
        822  # 1
      500s   ## 2
        598  ## 2
    The third novel to be borrowed was 823.7 AUS, on 2027-01-11.

    """
}
