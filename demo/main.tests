import system { FakeLog, FakeStdout }

test "the demo compares two routes across the Pacific, and follows a plan in whole minutes" {
  var stdout = FakeStdout.new()
  code = with Console = edit stdout, Log = FakeLog.new() { main() }
  expect code == 0
  expect stdout.out.utf8_lossy().trim_end() == """
    Great circle, turning from 54.3° to 123.1°
      Length            4472 nautical miles
      Highest latitude  48.5°
      Nearest Honolulu  47.2°N 151.7°W, 1582 nautical miles off
      Waypoints         35.4°N 139.7°E, 46.5°N 169.4°E, 47.5°N 153.9°W, 37.8°N 122.5°W
    Rhumb line, holding 88.2°
      Length            4716 nautical miles
      Highest latitude  37.8°
      Nearest Honolulu  36.9°N 158.4°W, 939 nautical miles off
      Waypoints         35.4°N 139.7°E, 36.2°N 172°E, 37°N 155.4°W, 37.8°N 122.5°W
    The great circle crosses Honolulu to Anchorage at 47.5°N 154°W
    To the far side of the world: the ends are exactly opposite, so there is no unique shortest route
    A passage of 4529 nautical miles, steered in 4536 nautical miles
      From 35°24′N 139°42′E, steer 160.7° for 45 nautical miles
      From 34°42′N 140°00′E, steer 59.2° for 903 nautical miles
      From 42°24′N 156°33′E, steer 70.6° for 781 nautical miles
      From 46°43′N 173°47′E, steer 83.0° for 689 nautical miles
      From 48°07′N 169°23′W, steer 95.9° for 723 nautical miles
      From 46°53′N 151°39′W, steer 108.7° for 778 nautical miles
      From 42°44′N 134°20′W, steer 118.7° for 617 nautical miles
    At 40°N 150°E, on leg 2 of 7, heading 59.2°
      28 nautical miles off, with 3917 nautical miles to go
    At 47.5°N 170°W, on leg 4 of 7, heading 83.0°
      34 nautical miles off, with 2148 nautical miles to go
    At 37.8°N 122.5°W, on leg 7 of 7, heading 118.7°
      0 nautical miles off, with 0 nautical miles to go
    """
}
