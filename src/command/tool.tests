// What the tests of the whole command share. They run the real main on a simulated machine.
import server/scenarios { CommandResult }
import /src/main

pub const week = """
  mon: 0,0 10,0 20,0 30,0
  tue: 0,1 9,1 11,1 20,-1 30,0
  """

pub const loops = """
  block: 0,0 10,0 10,10 0,10 0,0
  back: 10,10 10,0 0,0 0,10 10,10
  open: 10,0 10,10 0,10 0,0 9,0
  """

pub fn with_tool(scene: fn()) {
  scenarios.run(main.main, autostart: false, files: [("week", week)], scene)
}

pub fn printed(lines: Str) -> CommandResult { CommandResult { stdout: "{lines}\n" } }

pub fn refused(exit_code: u8, message: Str) -> CommandResult {
  CommandResult { exit_code, stderr: "routes: {message}\n" }
}

pub fn too_long(name: Str) -> CommandResult {
  refused(2, "the route \"{name}\" would gain more than 20,000 points, so try a larger --step")
}
