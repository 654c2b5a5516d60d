import system { FakeLog, FakeStdout }

test "the knight picks the order that hurts least" {
  var stdout = FakeStdout.new()
  code = with Console = edit stdout, Log = FakeLog.new() { main() }
  expect code == 0
  expect stdout.out.utf8_lossy() == """
    Proposed: 5 fire to the knight
      dragon's fury: 5 fire to the knight -> 10 fire to the knight
      loyal squire (chosen): 10 fire to the knight -> 5 fire to the squire and 5 fire to the knight
      plate armor: 5 fire to the knight -> 2 fire to the knight
      phoenix feather: 5 fire to the squire -> 5 healing to the squire
      Happens: 5 healing to the squire and 2 fire to the knight
      Charges spent: loyal squire, phoenix feather
    Proposed: 1 fire to the knight
      dragon's fury: 1 fire to the knight -> 2 fire to the knight
      plate armor (chosen): 2 fire to the knight -> nothing
      Happens: nothing
    Proposed: 4 fire to the knight
      dragon's fury: 4 fire to the knight -> 8 fire to the knight
      plate armor (chosen): 8 fire to the knight -> 5 fire to the knight
      loyal squire: 5 fire to the knight -> 2 fire to the squire and 3 fire to the knight
      Happens: 2 fire to the squire and 3 fire to the knight
      Charges spent: loyal squire

    """
}
