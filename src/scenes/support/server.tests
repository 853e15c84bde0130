// A scene runs the real server on a simulated network, disk and clock. These helpers start it.
import server/scenarios
import ../../main

pub fn with_server(scenario: fn()) {
  scenarios.run(main.main, settings: ["OWNER_NAME=olga", "OWNER_PASSWORD=olga password"], scenario)
}

pub fn with_server_on(saved: [(Str, [u8])], scenario: fn()) {
  files: List<(Text, List<u8>)> = saved.map(((name, bytes)) => ("data/{name}", bytes))
  scenarios.run(main.main, files: files.map(((path, bytes)) => (path[..], bytes[..])), scenario)
}

pub fn lose_power_and_restart() {
  scenarios.power_loss()
  scenarios.start([])
}
