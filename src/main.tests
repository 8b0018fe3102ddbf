// Runs the real server on a simulated network, disk and clock, which starts on 2027-03-01 just
// after 11:00 in Bulgaria. The tests that use it are in scenes/, with a file for each subject.
import server/scenarios

pub fn with_server(scene: fn()) { with_server_on([], "librarian", scene) }

// The disk starts with these files, and `librarian` is the name of an account that the server adds.
pub fn with_server_on(files: [(Str, [u8])], librarian: Str, scene: fn()) {
  (name, password) = ("LIBRARIAN_NAME={librarian}", "LIBRARIAN_PASSWORD={librarian} password")
  scenarios.run(main, settings: [name, password], files: files, scene)
}
