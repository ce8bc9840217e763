// README.md's examples, and the three limits that it gives.
import server/scenarios { CommandResult, run_command }
import ../main { notes, with_tool }

const readme: [u8] = embed "../../README.md"

test "each example prints just what the README shows below it" with scenarios {
  page = readme.utf8_lossy()
  examples = page.split_text("    tmp/main ").list()[1..]
  expect examples.size == 3
  with_tool(() => {
    for example in examples {
      parts = example.split_text("```\n").list()
      expect run_command(parts[0].trim()) == CommandResult { stdout: parts[1] }
    }
  })
}

test "boards that heard everything can be the ones that go quiet" with scenarios {
  with_tool(() => {
    expect notes("-n 9 --miss pump,grinder@4")[2..] == [
      "panel goes quiet: 2 agreeing, 2 disagreeing",
      "boiler goes quiet: 1 agreeing, 2 disagreeing",
    ]

    two_boards = notes("--reset boiler,grinder@0-19 --miss panel@5")
    expect two_boards.filter(text => text.contains("quiet"))
      == ["pump goes quiet: 1 agreeing, 1 disagreeing"]
  })
}

test "a drink that was made in full can count as stopped" with scenarios {
  with_tool(() => {
    expect notes("-n 11 --order tea@2+1 --miss panel@9")[3..] == [
      "boiler ends tea",
      "pump ends tea",
      "panel misses the frame",
      "panel stops tea: missing pump",
    ]
  })
}

test "a board can begin a drink while another that it needs has just gone down" with scenarios {
  with_tool(() => {
    expect notes("-n 6 --reset pump@2 --order tea@2+3") == [
      "pump is reset",
      "panel starts tea",
      "boiler begins tea",
      "boiler stops tea: missing pump",
      "panel stops tea: missing pump",
    ]
  })
}
