// Writes reports under a limit on memory, which depends only on the size of the plan.
import tasks
import ./plan
import ./report

const bytes_per_worker = 1024

// Returns how many colliding pairs the report lists. The text itself isn't kept.
fn pairs_listed(input: Str) -> Int {
  parsed = plan.parse(input)
  memory = bytes_per_worker * (parsed.writers.size + parsed.readers.size)
  tasks.isolated(limits: tasks.Limits { memory }, () => {
    var pairs = 0
    _ = report.write(parsed, piece => { pairs += piece.utf8_lossy().count(" share ") })
    pairs
  })
}

test "writers that all collide are reported in little memory" {
  var input = "array 1024000\n"
  for at in 0..1024 {
    input += "writer w{at} start 0 spacing 1024 block 1 count 1000\n"
  }

  expect pairs_listed(input) == 1024 * 1023 / 2
}
