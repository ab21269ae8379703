// The tests that run main are in end_to_end/, which has a file for each subject.
import server/scenarios
import ./samples { example }

// Runs `scene` on a simulated machine that has the real main, and the example as editor.tmx.
pub fn with_tool(scene: fn()) {
  scenarios.run(main, autostart: false, files: [("editor.tmx", example)], scene)
}
