import system { FakeLog, FakeStdout }

test "the demo compares two routes across the Pacific, and follows a plan in whole minutes" {
  var stdout = FakeStdout.new()
  code = with Console = edit stdout, Log = FakeLog.new() { main() }
  expect code == 0
  expect stdout.out.utf8_lossy().trim_end() == """
    Great circle, turning from 54.3° to 123.1°
      Length            4472 nautical miles
      Highest latitude  48.5°
      Nearest Honolulu  47.2°N 151.7°W, 1582 nautical miles off
      Waypoints         35.4°N 139.7°E, 46.5°N 169.4°E, 47.5°N 153.9°W, 37.8°N 122.5°W
    Rhumb line, holding 88.2°
      Length            4716 nautical miles
      Highest latitude  37.8°
      Nearest Honolulu  36.9°N 158.4°W, 939 nautical miles off
      Waypoints         35.4°N 139.7°E, 36.2°N 172°E, 37°N 155.4°W, 37.8°N 122.5°W
    The great circle crosses Honolulu to Anchorage at 47.5°N 154°W
    To the far side of the world: the ends are exactly opposite, so there is no unique shortest route
    A passage of 4529 nautical miles, steered in 4536 nautical miles
      From 35°24′N 139°42′E, steer 160.7° for 45 nautical miles
      From 34°42′N 140°00′E, steer 59.2° for 903 nautical miles
      From 42°24′N 156°33′E, steer 70.6° for 782 nautical miles
      From 46°43′N 173°48′E, steer 83.3° for 725 nautical miles
      From 48°07′N 168°29′W, steer 96.5° for 723 nautical miles
      From 46°45′N 150°48′W, steer 109.3° for 783 nautical miles
      From 42°27′N 133°30′W, steer 119.0° for 577 nautical miles
    At 40°N 150°E, on leg 2 of 7, heading 59.2°
      28 nautical miles off, with 3918 nautical miles to go
    At 47.5°N 170°W, on leg 4 of 7, heading 83.3°
      30 nautical miles off, with 2147 nautical miles to go
    At 37.8°N 122.5°W, on leg 7 of 7, heading 119.0°
      0 nautical miles off, with 0 nautical miles to go
    """
}
