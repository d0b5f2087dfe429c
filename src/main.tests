// Sets up the simulated machine on which the tests in scenes/ run the real main. Each file there
// has one subject, and what they share is in scenes/helpers/.
import server/scenarios { write_file }

pub const clean_samples: List<Text> = ["in/a/1.jpg", "in/a/2.jpg", "in/b/1.JPG"]

// The machine starts with a tree in in/, which has the clean samples and one with a label, and with
// a list of that label in the file `labels`.
pub fn with_tool(scene: fn()) {
  scenarios.run(main, autostart: false, () => {
    for path in clean_samples { write_file(path, "picture {path}") }
    write_file("in/b/2.jpg", "picture of PLACEBO")
    write_file("labels", "placebo\n")
    scene()
  })
}
