// These tests run the real main on a simulated computer.
import server/scenarios { CommandResult, run_command }
import ./films

const header: Str = "frame\tposition\tstart\tend\tfilm\tlamp\tkind\n"

fn with_tool(scene: fn()) {
  scenarios.run(main, autostart: false, files: [("one", "positive 201 0 0\npage 100\n")], scene)
}

test "a reel is read from a file" with scenarios {
  with_tool(() => {
    expect run_command("scan one") == CommandResult {
      stdout: "{header}1\t50\t0\t100\tpositive\t120\tpage\n# 1 page, 0 doubtful stretches, 0 steps reversed\n",
    }
  })
}

test "doubtful stretches are listed after the frames" with scenarios {
  input = "negative 200 0 0\npage 200\ngap 100\npage 30\n"
  expected = """
    1\t25\t0\t50\tnegative\t120\tdoubtful
    2\t75\t50\t100\tnegative\t120\tdoubtful
    3\t125\t100\t150\tnegative\t120\tdoubtful
    4\t175\t150\t201\tnegative\t120\tdoubtful
    5\t314\t299\t330\tnegative\t120\tdoubtful
    # doubtful from 0 to 201: frames 1 to 4
    # doubtful from 299 to 330: frame 5
    # 0 pages, 2 doubtful stretches, 0 steps reversed
    """

  with_tool(() => {
    expect run_command("scan", input: input) == CommandResult { stdout: "{header}{expected}\n" }
  })
}

test "a fault exits with 1, and the list says that it's incomplete" with scenarios {
  expected = """
    1\t50\t0\t101\tpositive\t120\tpage
    # 1 page, 0 doubtful stretches, 0 steps reversed
    # incomplete from 119: the film is jammed
    """

  with_tool(() => {
    expect run_command("scan", input: "positive 201 0 0\npage 100\ngap 20\njam\npage 100")
      == CommandResult {
        exit_code: 1,
        stdout: "{header}{expected}\n",
        stderr: "framefinder: the film is jammed, so the list is incomplete\n",
      }
  })
}

test "wrong input exits with 2" with scenarios {
  with_tool(() => {
    expect run_command("scan x")
      == CommandResult { exit_code: 2, stderr: "framefinder: \"x\": no such file or folder\n" }
    expect run_command("scan", input: "gap 5\npage 0") == CommandResult {
      exit_code: 2,
      stderr: "framefinder: line 2: a width has to be at least 1\n",
    }

    expect run_command("rewind").exit_code == 2
  })
}

test "invent prints the reel for its options" with scenarios {
  with_tool(() => {
    expect run_command("invent --pages 3 --seed 9")
      == CommandResult { stdout: films.invented(3, 9) }
    expect run_command("invent --pages -1").exit_code == 2
  })
}
