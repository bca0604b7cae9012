import system { FakeLog, FakeStdout }

test "the office is ready from its second day, and the cold snap's misses are announced" {
  var stdout = FakeStdout.new()
  code = with Console = edit stdout, Log = FakeLog.new() { main() }
  expect code == 0
  expect stdout.out.utf8_lossy() == """
    The office should be at 21 degrees from 08:00 until 17:00.

    day  air  start  ready   stop  alert  margin
      1    8  05:40  09:12  17:00  05:55  60 min
      2    7  04:08  07:08  16:41    -    57 min
      3    4  03:18  06:50  16:57    -    54 min
      4    9  03:56  07:03  16:36    -    51 min
      5   12  04:47  07:02  16:26    -    49 min
      6    6  04:23  08:35  16:44  06:38  49 min
      7    2  03:11  07:12  16:55    -    46 min
      8    0  02:47  07:15  16:58    -    44 min
      9    3  03:11  07:15  16:48    -    42 min
     10  -12  02:00  09:24  17:00  00:00  60 min
     11  -14  02:00  10:18  17:00  00:00  60 min
     12   -3  02:02  07:00  17:00    -    57 min
     13    5  03:12  07:02  16:53    -    54 min
     14   10  04:10  07:03  16:28    -    51 min

    """
}
