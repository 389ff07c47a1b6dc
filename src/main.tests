// Starts the real server for a scene, on a simulated network, disk and clock. The clock starts on
// 2027-03-01 just after 09:00 UTC. The scenes are in scenes/, with a file for each subject, and
// what they share is in scenes/helpers/.
import server/scenarios { run_command }

with scenarios

const tokens = [
  "ARCHIVE_TOKENS=archive:token-of-the-archive",
  "VOLUNTEER_TOKENS=vera:token-of-the-vera,walt:token-of-the-walt",
]

pub fn with_server(scene: fn()) { scenarios.run(main, settings: tokens, scene) }

// The release at 62e59ff saved this on 2027-01-09. Story 1 is tagged U+200B. Story 2 was tagged
// Angst, then thanked with a date 50 s ahead, and then also tagged Humor with a date 10 s ahead.
const older_data = embed "older_data/"

pub fn with_older_data(scene: fn()) {
  paths = older_data.map(file => "data/{file.0}")
  files = List.filled_by(paths.size, i => (paths[i][..], older_data[i].1[..]))
  scenarios.run(main, settings: tokens, files: files, scene)
}

test "the server won't start if a volunteer shares the archive's name or token" {
  shared = each("archive:token-of-the-vera", "vera:token-of-the-archive")
  scenarios.run(main, autostart: false, settings: [tokens[0], "VOLUNTEER_TOKENS={shared}"], () => {
    expect run_command("").exit_code == 2
  })
}
