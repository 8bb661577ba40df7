import system { FakeLog, FakeStdout }

test "the demo compares two routes across the Pacific" {
  var stdout = FakeStdout.new()
  code = with Console = edit stdout, Log = FakeLog.new() { main() }
  expect code == 0
  expect stdout.out.utf8_lossy().trim_end() == """
    Great circle, turning from 54.3° to 123.1°
      Length            4472 nautical miles
      Highest latitude  48.5°
      Nearest Honolulu  47.2°N 151.7°W, 1582 nautical miles off
      Waypoints         35.4°N 139.7°E, 46.5°N 169.4°E, 47.5°N 153.9°W, 37.8°N 122.5°W
    Rhumb line, holding 88.2°
      Length            4716 nautical miles
      Highest latitude  37.8°
      Nearest Honolulu  36.9°N 158.4°W, 939 nautical miles off
      Waypoints         35.4°N 139.7°E, 36.2°N 172°E, 37°N 155.4°W, 37.8°N 122.5°W
    The great circle crosses Honolulu to Anchorage at 47.5°N 154°W
    To the far side of the world: the ends are exactly opposite, so there is no unique shortest route
    """
}
