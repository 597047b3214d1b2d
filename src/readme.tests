// README.md's examples have to run as they're shown.
import server/scenarios { CommandResult, run_command }
import ./main { with_files }

const readme: Str = embed "../README.md"
const small_league: Str = embed "../examples/small.txt"

// What's inside each fenced block of one kind.
fn blocks(kind: Str) -> List<Str> {
  readme.split_text("```").filter_map(block => block.strip_prefix("{kind}\n"))
}

expect blocks("text") == [small_league]

test "README's commands, run in order, print what it says" with scenarios {
  transcript = blocks("console").join("")
  examples = transcript.split_text("$ tmp/main ").list()[1..]
  expect examples.size == 7
  with_files(small_league, () => {
    for example in examples {
      (typed, some(output)) = example.cut('\n') else panic("a command ends with a newline")
      command = typed.replace("examples/small.txt", "league").replace("tmp/season.csv", "season")
      expect run_command(command) == CommandResult { stdout: output }
    }
  })
}
