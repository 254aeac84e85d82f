import system { FakeStdout }

test "the survey ends, having spent most of its traps in the forest" {
  var stdout = FakeStdout.new()
  code = with Console = edit stdout { main() }
  expect code == 0
  expect stdout.out.utf8_lossy() == """
    Stopped with 567 species.
    habitat  traps  discoveries  seen once  optimistic yield
    meadow      96           26          0            0.0938
    hedge      240           85          7            0.0997
    forest     756          443        109            0.0988
    cave        29           13          3            0.0988
    The meadow and the hedge share 30 species.
    The hedge and the forest share 24 species.

    """
}
