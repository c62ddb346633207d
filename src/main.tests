// These tests run the real main on a simulated computer.
import server/scenarios { CommandResult, run_command, write_file }
import ./films

const header: Str = "frame\tposition\tstart\tend\tfilm\tlamp\tkind\n"

fn with_tool(scene: fn()) {
  scenarios.run(main, autostart: false, files: [("one", "positive 201 0 0\npage 100\n")], scene)
}

fn refused(message: Str) -> CommandResult {
  CommandResult { exit_code: 2, stderr: "framefinder: {message}\n" }
}

// Scanning a reel, and inventing one.

// The reel has semicolons between its lines.
fn scan_with(description: Str) -> CommandResult {
  write_file("reel.txt", description.replace(";", "\n"))
  run_command("scan reel.txt")
}

test "a reel is read from a file" with scenarios {
  with_tool(() => {
    expect run_command("scan one") == CommandResult {
      stdout: "{header}1\t50\t0\t100\tpositive\t120\tpage\n# 1 page, 0 doubtful stretches, 0 steps reversed\n",
    }
  })
}

test "doubtful stretches are listed after the frames" with scenarios {
  input = "negative 200 0 0\npage 200\ngap 100\npage 30\n"
  expected = """
    1\t25\t0\t50\tnegative\t120\tdoubtful
    2\t75\t50\t100\tnegative\t120\tdoubtful
    3\t125\t100\t150\tnegative\t120\tdoubtful
    4\t175\t150\t201\tnegative\t120\tdoubtful
    5\t314\t299\t330\tnegative\t120\tdoubtful
    # doubtful from 0 to 201: frames 1 to 4
    # doubtful from 299 to 330: frame 5
    # 0 pages, 2 doubtful stretches, 0 steps reversed
    """

  with_tool(() => {
    expect run_command("scan", input: input) == CommandResult { stdout: "{header}{expected}\n" }
  })
}

test "undamaged narrow pages aren't flagged, even 4 steps apart" with scenarios {
  input =
    "negative 220 40 0; gap 300; page 88; gap 4; page 91; gap 6; page 86; gap 8; page 90; gap 300"
  expected = """
    1\t344\t299\t389\tnegative\t109\tpage
    2\t437\t391\t484\tnegative\t109\tpage
    3\t532\t488\t576\tnegative\t109\tpage
    4\t628\t582\t674\tnegative\t109\tpage
    # 4 pages, 0 doubtful stretches, 0 steps reversed
    """

  with_tool(() => {
    expect run_command("scan", input: input.replace(";", "\n"))
      == CommandResult { stdout: "{header}{expected}\n" }
  })
}

test "a stretch's last slice is one step wide where it touches a page" with scenarios {
  description = "gap 300; page 130; overlap 30; page 140; page 150; gap 300"
  expected = """
    1\t329\t299\t359\tnegative\t107\tdoubtful
    2\t389\t359\t419\tnegative\t107\tdoubtful
    3\t449\t419\t479\tnegative\t107\tdoubtful
    4\t509\t479\t539\tnegative\t107\tdoubtful
    5\t539\t539\t540\tnegative\t107\tdoubtful
    6\t615\t540\t691\tnegative\t107\tpage
    # doubtful from 299 to 540: frames 1 to 5
    # 1 page, 1 doubtful stretch, 0 steps reversed
    """

  with_tool(() => {
    expect scan_with(description) == CommandResult { stdout: "{header}{expected}\n" }
  })
}

test "a gutter between narrow gaps is flagged, from a slice of one step" with scenarios {
  description =
    "gap 300; page 135; gap 2; page 108; gap 2; gutter 20 46; page 107; gap 2; page 113; gap 300"
  expected = """
    1\t367\t299\t435\tnegative\t107\tpage
    2\t435\t435\t436\tnegative\t107\tdoubtful
    3\t463\t436\t491\tnegative\t107\tdoubtful
    4\t518\t491\t546\tnegative\t107\tdoubtful
    5\t574\t546\t602\tnegative\t107\tdoubtful
    6\t630\t602\t658\tnegative\t107\tdoubtful
    7\t686\t658\t714\tnegative\t107\tdoubtful
    8\t742\t714\t770\tnegative\t107\tdoubtful
    # doubtful from 435 to 770: frames 2 to 8
    # 1 page, 1 doubtful stretch, 0 steps reversed
    """

  with_tool(() => {
    expect scan_with(description) == CommandResult { stdout: "{header}{expected}\n" }
  })
}

test "splices, a change of film and a scrap are listed, with the steps reversed" with scenarios {
  description = "negative 200 40 0; gap 40; splice 2 49; page 100; gap 40; splice 20; gap 30; positive 121 20 0; gap 30; page 150; gap 60; page 30; gap 100"
  expected = """
    1\t90\t39\t141\tnegative\t120\tpage
    2\t315\t239\t391\tpositive\t200\tpage
    3\t465\t449\t481\tpositive\t200\tdoubtful
    # doubtful from 449 to 481: frame 3
    # 2 pages, 1 doubtful stretch, 6 steps reversed
    """

  with_tool(() => {
    expect scan_with(description) == CommandResult { stdout: "{header}{expected}\n" }
  })
}

test "a fault exits with 1, and the list says that it's incomplete" with scenarios {
  expected = """
    1\t50\t0\t101\tpositive\t120\tpage
    # 1 page, 0 doubtful stretches, 0 steps reversed
    # incomplete from 119: the film is jammed
    """

  with_tool(() => {
    expect run_command("scan", input: "positive 201 0 0\npage 100\ngap 20\njam\npage 100")
      == CommandResult {
        exit_code: 1,
        stdout: "{header}{expected}\n",
        stderr: "framefinder: the film is jammed, so the list is incomplete\n",
      }
  })
}

test "a fault in a doubtful stretch leaves its first slices in the list" with scenarios {
  input = "negative 220 40 0; gap 300; page 130; overlap 30; stuck-glass; page 140; gap 300"
  expected = """
    1\t329\t299\t359\tnegative\t109\tdoubtful
    2\t389\t359\t419\tnegative\t109\tdoubtful
    3\t449\t419\t480\tnegative\t109\tdoubtful
    # doubtful from 299 to 480: frames 1 to 3
    # 0 pages, 1 doubtful stretch, 0 steps reversed
    # incomplete from 480: the glass won't open
    """

  with_tool(() => {
    expect run_command("scan", input: input.replace(";", "\n")) == CommandResult {
      exit_code: 1,
      stdout: "{header}{expected}\n",
      stderr: "framefinder: the glass won't open, so the list is incomplete\n",
    }
  })
}

test "wrong input exits with 2" with scenarios {
  with_tool(() => {
    expect run_command("scan x")
      == CommandResult { exit_code: 2, stderr: "framefinder: \"x\": no such file or folder\n" }
    expect run_command("scan", input: "gap 5\npage 0") == CommandResult {
      exit_code: 2,
      stderr: "framefinder: line 2: a width has to be at least 1\n",
    }

    expect scan_with("gap 300; page 130; overlap 130; page 140")
      == refused("line 3: an overlap has to follow a page that's wider than it")
    expect run_command("rewind").exit_code == 2
  })
}

test "invent prints the reel for its options" with scenarios {
  with_tool(() => {
    expect run_command("invent --pages 3 --seed 9")
      == CommandResult { stdout: films.invented(3, 9) }
    expect run_command("invent --pages 4 --seed 9") == CommandResult {
      stdout: "negative 189 40 4\ngap 747\npage 125\ngap 30\npage 132\npage 135\ngap 6\npage 118\ngap 448\n",
    }

    expect run_command("invent --pages -1").exit_code == 2
  })
}

// The tests of retakes and of resumes share these.

const overlap_reel: Str = "negative 220 40 0; gap 300; page 140; gap 25; page 130; overlap 30; page 141; gap 25; page 150; gap 300"

const plain_reel: Str = "negative 220 40 0; gap 300; page 140; gap 25; page 150; gap 25; page 130; gap 30; page 145; gap 300"

const jammed_list: Str = """
  1\t370\t299\t441\tnegative\t109\tpage
  2\t540\t464\t616\tnegative\t109\tpage
  # 2 pages, 0 doubtful stretches, 4 steps reversed
  # incomplete from 639: the film is jammed
  """

// Retaking pages.

// The reel and the corrections have semicolons between their lines, and `rows` has no header.
fn retake_with(description: Str, rows: Str, fixes: Str) -> CommandResult {
  write_file("reel.txt", description.replace(";", "\n"))
  write_file("list.tsv", "{header}{rows}\n")
  write_file("fix.txt", fixes.replace(";", "\n"))
  run_command("retake reel.txt list.tsv fix.txt")
}

const overlap_list: Str = """
  1\t370\t299\t441\tnegative\t109\tpage
  2\t494\t464\t524\tnegative\t109\tdoubtful
  3\t554\t524\t585\tnegative\t109\tdoubtful
  4\t615\t585\t646\tnegative\t109\tdoubtful
  5\t676\t646\t707\tnegative\t109\tdoubtful
  6\t806\t730\t882\tnegative\t109\tpage
  # doubtful from 464 to 707: frames 2 to 5
  # 2 pages, 1 doubtful stretch, 0 steps reversed
  """

test "retaken pages replace a doubtful stretch" with scenarios {
  expected = """
    1\t370\t299\t441\tnegative\t109\tpage
    7\t530\t465\t595\tnegative\t109\tretaken
    8\t635\t565\t706\tnegative\t109\tretaken
    6\t806\t730\t882\tnegative\t109\tpage
    # retired: frames 2 to 5
    # 4 pages, 0 doubtful stretches, 0 steps reversed
    """

  with_tool(() => {
    expect retake_with(
      overlap_reel,
      overlap_list,
      "# two pages that overlap; replace 2 5; page 465 595; page 565 706",
    ) == CommandResult { stdout: "{header}{expected}\n" }
  })
}

test "groups in any order split a page, drop a scrap and retake a foldout" with scenarios {
  description = """
    negative 200 40 0; gap 200; page 100; overlap 20; page 100; gap 80; page 30; gap 80; page 140; gap 20
    positive 160 20 0; gap 20; page 256; gap 30; page 140; gap 90; page 230; gap 200
    """
  rows = """
    1\t290\t199\t381\tnegative\t120\tpage
    2\t475\t459\t491\tnegative\t120\tdoubtful
    3\t640\t569\t711\tnegative\t120\tpage
    4\t774\t749\t800\tpositive\t120\tdoubtful
    5\t825\t800\t851\tpositive\t120\tdoubtful
    6\t877\t851\t903\tpositive\t150\tdoubtful
    7\t929\t903\t955\tpositive\t150\tdoubtful
    8\t981\t955\t1007\tpositive\t150\tdoubtful
    9\t1106\t1035\t1177\tpositive\t150\tpage
    10\t1294\t1265\t1323\tpositive\t150\tdoubtful
    11\t1352\t1323\t1381\tpositive\t150\tdoubtful
    12\t1410\t1381\t1439\tpositive\t150\tdoubtful
    13\t1468\t1439\t1497\tpositive\t150\tdoubtful
    # doubtful from 459 to 491: frame 2
    # doubtful from 749 to 1007: frames 4 to 8
    # doubtful from 1265 to 1497: frames 10 to 13
    # 3 pages, 3 doubtful stretches, 0 steps reversed
    """
  fixes = """
    replace 4 8
    page 750 1006   # a foldout
    
    replace 2 2
    blank 459 491
    replace 1 1
    page 280 380
    page 200 300
    """
  expected = """
    14\t250\t200\t300\tnegative\t120\tretaken
    15\t330\t280\t380\tnegative\t120\tretaken
    3\t640\t569\t711\tnegative\t120\tpage
    16\t878\t750\t1006\tpositive\t150\tretaken
    9\t1106\t1035\t1177\tpositive\t150\tpage
    10\t1294\t1265\t1323\tpositive\t150\tdoubtful
    11\t1352\t1323\t1381\tpositive\t150\tdoubtful
    12\t1410\t1381\t1439\tpositive\t150\tdoubtful
    13\t1468\t1439\t1497\tpositive\t150\tdoubtful
    # doubtful from 1265 to 1497: frames 10 to 13
    # retired: frames 1 to 2
    # retired: frames 4 to 8
    # 5 pages, 1 doubtful stretch, 0 steps reversed
    """

  with_tool(() => {
    expect retake_with(description, rows, fixes) == CommandResult { stdout: "{header}{expected}\n" }
  })
}

test "numbers go on from a retired one, and an incomplete list stays so" with scenarios {
  rows = """
    7\t370\t300\t440\tnegative\t109\tretaken
    2\t530\t464\t596\tnegative\t109\tpage
    6\t656\t606\t706\tnegative\t109\tretaken
    # retired: frame 1
    # retired: frames 3 to 5
    # retired: frame 8
    # 3 pages, 0 doubtful stretches, 4 steps reversed
    # incomplete from 730: the film is jammed
    """
  expected = """
    9\t370\t300\t440\tnegative\t109\tretaken
    10\t530\t465\t595\tnegative\t109\tretaken
    6\t656\t606\t706\tnegative\t109\tretaken
    # retired: frames 1 to 5
    # retired: frames 7 to 8
    # 3 pages, 0 doubtful stretches, 0 steps reversed
    # incomplete from 730: the film is jammed
    """

  with_tool(() => {
    expect retake_with(overlap_reel, rows, "replace 7 2; page 300 440; page 465 595")
      == CommandResult { stdout: "{header}{expected}\n" }
  })
}

test "a jam leaves some groups unfinished, and the same corrections then finish them"
    with scenarios {
  description = """
    negative 220 40 0; gap 100; page 220; gap 30; page 140; gap 30; page 130; overlap 30
    jam; page 141; gap 100; page 210; gap 100
    """
  rows = """
    1\t126\t99\t154\tnegative\t109\tdoubtful
    2\t181\t154\t209\tnegative\t109\tdoubtful
    3\t237\t209\t265\tnegative\t109\tdoubtful
    4\t293\t265\t321\tnegative\t109\tdoubtful
    5\t420\t349\t491\tnegative\t109\tpage
    6\t549\t519\t579\tnegative\t109\tdoubtful
    7\t609\t579\t640\tnegative\t109\tdoubtful
    8\t670\t640\t701\tnegative\t109\tdoubtful
    9\t731\t701\t762\tnegative\t109\tdoubtful
    10\t886\t860\t913\tnegative\t109\tdoubtful
    11\t939\t913\t966\tnegative\t109\tdoubtful
    12\t992\t966\t1019\tnegative\t109\tdoubtful
    13\t1045\t1019\t1072\tnegative\t109\tdoubtful
    # doubtful from 99 to 321: frames 1 to 4
    # doubtful from 519 to 762: frames 6 to 9
    # doubtful from 860 to 1072: frames 10 to 13
    # 1 page, 3 doubtful stretches, 0 steps reversed
    """
  fixes = "replace 1 4; page 100 320; replace 6 9; page 520 650; page 620 761; replace 10 13; page 861 1071"
  after_jam = """
    14\t210\t100\t320\tnegative\t109\tretaken
    5\t420\t349\t491\tnegative\t109\tpage
    6\t549\t519\t579\tnegative\t109\tdoubtful
    7\t609\t579\t640\tnegative\t109\tdoubtful
    8\t670\t640\t701\tnegative\t109\tdoubtful
    9\t731\t701\t762\tnegative\t109\tdoubtful
    10\t886\t860\t913\tnegative\t109\tdoubtful
    11\t939\t913\t966\tnegative\t109\tdoubtful
    12\t992\t966\t1019\tnegative\t109\tdoubtful
    13\t1045\t1019\t1072\tnegative\t109\tdoubtful
    # doubtful from 519 to 762: frames 6 to 9
    # doubtful from 860 to 1072: frames 10 to 13
    # retired: frames 1 to 4
    # retired: frame 15
    # 2 pages, 2 doubtful stretches, 0 steps reversed
    """
  finished = """
    14\t210\t100\t320\tnegative\t109\tretaken
    5\t420\t349\t491\tnegative\t109\tpage
    16\t585\t520\t650\tnegative\t109\tretaken
    17\t690\t620\t761\tnegative\t109\tretaken
    18\t966\t861\t1071\tnegative\t109\tretaken
    # retired: frames 1 to 4
    # retired: frames 6 to 13
    # retired: frame 15
    # 5 pages, 0 doubtful stretches, 0 steps reversed
    """

  with_tool(() => {
    expect retake_with(description, rows, fixes) == CommandResult {
      exit_code: 1,
      stdout: "{header}{after_jam}\n",
      stderr: "framefinder: the film is jammed, so any unfinished groups keep their rows\n",
    }

    expect retake_with(description.replace("jam", ""), after_jam, fixes)
      == CommandResult { stdout: "{header}{finished}\n" }
  })
}

test "a retake's refusal names the file, and any line" with scenarios {
  fixes = "replace 2 5; page 465 595; page 565 706"
  with_tool(() => {
    expect retake_with(overlap_reel, overlap_list, "replace 2 5; page 465 595; blank 595 633")
      == refused("fix.txt: line 1: no page or blank covers the 74 steps from 633")
    expect retake_with(overlap_reel, overlap_list, "replace 2 4; page 465 595; page 565 706")
      == refused("fix.txt: line 1: the group has only part of a doubtful stretch")
    expect retake_with(overlap_reel, overlap_list.lines()[..5].join("\n"), fixes)
      == refused("list.tsv: the list has no summary, so it may have been cut short")
    expect retake_with("gap 705", overlap_list, fixes)
      == refused("fix.txt: line 3: the page goes past the reel's end, at 705")
    expect retake_with("gap 5; page 0", overlap_list, fixes)
      == refused("reel.txt: line 2: a width has to be at least 1")
    expect run_command("retake one x fix.txt") == refused("\"x\": no such file or folder")
  })
}

test "a page beyond an incomplete list's step is refused until the scan is resumed" with scenarios {
  with_tool(() => {
    expect retake_with(plain_reel, jammed_list, "replace 2 2; page 465 615; page 642 770")
      == refused(
        "fix.txt: line 3: position 706 isn't before step 639, where the list is incomplete, so resume first"
      )
  })
}

test "a retaken page may end beyond the step, but its position has to be before it" with scenarios {
  description =
    "negative 220 40 0; gap 300; page 130; overlap 30; page 140; gap 25; page 150; gap 300"
  rows = """
    1\t329\t299\t359\tnegative\t109\tdoubtful
    2\t389\t359\t419\tnegative\t109\tdoubtful
    # doubtful from 299 to 419: frames 1 to 2
    # 0 pages, 1 doubtful stretch, 0 steps reversed
    # incomplete from 419: the film is jammed
    """
  expected = """
    3\t365\t300\t430\tnegative\t109\tretaken
    4\t418\t349\t488\tnegative\t109\tretaken
    # retired: frames 1 to 2
    # 2 pages, 0 doubtful stretches, 0 steps reversed
    # incomplete from 419: the film is jammed
    """

  with_tool(() => {
    expect retake_with(description, rows, "replace 1 2; page 300 430; page 349 489") == refused(
      "fix.txt: line 3: position 419 isn't before step 419, where the list is incomplete, so resume first"
    )
    expect retake_with(description, rows, "replace 1 2; page 300 430; page 349 488")
      == CommandResult { stdout: "{header}{expected}\n" }
  })
}

test "a group that's done isn't refused for a page beyond the step" with scenarios {
  rows = """
    1\t370\t299\t441\tnegative\t109\tpage
    3\t540\t465\t615\tnegative\t109\tretaken
    4\t706\t642\t770\tnegative\t109\tretaken
    # retired: frame 2
    # 3 pages, 0 doubtful stretches, 0 steps reversed
    # incomplete from 639: the film is jammed
    """
  fixes = "replace 2 2; page 465 615; page 642 770; replace 1 1; page 300 440"
  expected = """
    5\t370\t300\t440\tnegative\t109\tretaken
    3\t540\t465\t615\tnegative\t109\tretaken
    4\t706\t642\t770\tnegative\t109\tretaken
    # retired: frames 1 to 2
    # 3 pages, 0 doubtful stretches, 0 steps reversed
    # incomplete from 639: the film is jammed
    """

  with_tool(() => {
    expect retake_with(plain_reel, rows, fixes) == CommandResult { stdout: "{header}{expected}\n" }
  })
}

const two_page_reel: Str = "negative 220 40 0; gap 300; page 140; gap 25; page 150; gap 300"

// This is the list after `replace 1 1; page 310 440`.
const retaken_list: Str = """
  3\t375\t310\t440\tnegative\t109\tretaken
  2\t540\t464\t616\tnegative\t109\tpage
  # retired: frame 1
  # 2 pages, 0 doubtful stretches, 0 steps reversed
  """

test "a group can't replace a page of one that's done, until that one is deleted" with scenarios {
  fixes = "replace 3 3; page 300 440; replace 2 2; page 465 615"
  expected = """
    4\t370\t300\t440\tnegative\t109\tretaken
    5\t540\t465\t615\tnegative\t109\tretaken
    # retired: frames 1 to 3
    # 2 pages, 0 doubtful stretches, 0 steps reversed
    """

  with_tool(() => {
    expect retake_with(two_page_reel, retaken_list, "replace 1 1; page 310 440; {fixes}")
      == refused(
        "fix.txt: line 3: frame 3 is a page of the group at line 1, which is done, so delete that group"
      )
    expect retake_with(two_page_reel, retaken_list, fixes)
      == CommandResult { stdout: "{header}{expected}\n" }
  })
}

test "a group may replace a page of one that's done, if it has that very page too" with scenarios {
  fixes = "replace 1 1; page 310 440; replace 3 2; page 310 440; page 465 615"
  expected = """
    4\t375\t310\t440\tnegative\t109\tretaken
    5\t540\t465\t615\tnegative\t109\tretaken
    # retired: frames 1 to 3
    # 2 pages, 0 doubtful stretches, 0 steps reversed
    """

  with_tool(() => {
    for rows in [retaken_list, expected] {
      expect retake_with(two_page_reel, rows, fixes)
        == CommandResult { stdout: "{header}{expected}\n" }
    }
  })
}

test "a row that divides a stretch can't be dropped while one side is retaken" with scenarios {
  description = "negative 220 40 0; gap 300; page 130; overlap 30; page 141; gap 300"
  rows = """
    3\t365\t300\t430\tnegative\t109\tretaken
    5\t450\t420\t481\tnegative\t109\tdoubtful
    4\t470\t400\t541\tnegative\t109\tretaken
    6\t511\t481\t542\tnegative\t109\tdoubtful
    # doubtful from 420 to 542: frames 5 to 6
    # retired: frames 1 to 2
    # 2 pages, 1 doubtful stretch, 0 steps reversed
    """

  with_tool(() => {
    expect retake_with(description, rows, "replace 6 6; page 410 541; replace 4 4; blank 400 541")
      == refused(
        "fix.txt: line 1: dropping frame 4 would join the group to more of its doubtful stretch, so put that frame in the group"
      )
  })
}

test "a retake reads all its files first, and then checks them in order" with scenarios {
  with_tool(() => {
    expect retake_with("leaf", "leaf", "leaf").stderr.starts_with("framefinder: reel.txt: line 1")
    expect run_command("retake reel.txt list.tsv x") == refused("\"x\": no such file or folder")
    expect retake_with("gap 5", "leaf", "leaf").stderr.starts_with("framefinder: list.tsv: line 2")
  })
}

// Resuming a scan.

// The reel has semicolons between its lines, and `rows` has no header.
fn resume_with(description: Str, rows: Str) -> CommandResult {
  write_file("reel.txt", description.replace(";", "\n"))
  write_file("list.tsv", "{header}{rows}\n")
  run_command("resume reel.txt list.tsv")
}

const finished_list: Str = """
  1\t370\t299\t441\tnegative\t109\tpage
  2\t540\t464\t616\tnegative\t109\tpage
  3\t705\t639\t771\tnegative\t109\tpage
  4\t872\t799\t946\tnegative\t109\tpage
  # 4 pages, 0 doubtful stretches, 0 steps reversed
  """

const mixed_reel: Str = """
  negative 220 40 0; gap 300; page 130; overlap 30; page 141; gap 25; page 150; gap 40
  positive 160 20 0; gap 40; page 140; gap 90; page 230; gap 90; page 135; gap 300
  """

const stuck_list: Str = """
  1\t329\t299\t359\tnegative\t109\tdoubtful
  2\t389\t359\t420\tnegative\t109\tdoubtful
  3\t450\t420\t481\tnegative\t109\tdoubtful
  4\t511\t481\t542\tnegative\t109\tdoubtful
  5\t641\t565\t717\tnegative\t109\tpage
  # doubtful from 299 to 542: frames 1 to 4
  # 1 page, 1 doubtful stretch, 0 steps reversed
  # incomplete from 717: the glass won't open
  """

test "a jammed scan is resumed, and only this run's reversing is counted" with scenarios {
  with_tool(() => {
    expect resume_with(plain_reel, jammed_list)
      == CommandResult { stdout: "{header}{finished_list}\n" }
  })
}

test "a resumed list has the doubtful stretches of both runs" with scenarios {
  expected = """
    1\t329\t299\t359\tnegative\t109\tdoubtful
    2\t389\t359\t420\tnegative\t109\tdoubtful
    3\t450\t420\t481\tnegative\t109\tdoubtful
    4\t511\t481\t542\tnegative\t109\tdoubtful
    5\t641\t565\t717\tnegative\t109\tpage
    6\t866\t795\t937\tpositive\t150\tpage
    7\t1054\t1025\t1083\tpositive\t150\tdoubtful
    8\t1112\t1083\t1141\tpositive\t150\tdoubtful
    9\t1170\t1141\t1199\tpositive\t150\tdoubtful
    10\t1228\t1199\t1257\tpositive\t150\tdoubtful
    11\t1413\t1345\t1482\tpositive\t150\tpage
    # doubtful from 299 to 542: frames 1 to 4
    # doubtful from 1025 to 1257: frames 7 to 10
    # 3 pages, 2 doubtful stretches, 0 steps reversed
    """

  with_tool(() => {
    expect resume_with(mixed_reel, stuck_list) == CommandResult { stdout: "{header}{expected}\n" }
  })
}

test "a resume keeps the retakes, and numbers on from a retired number" with scenarios {
  rows = """
    6\t365\t300\t430\tnegative\t109\tretaken
    7\t470\t400\t541\tnegative\t109\tretaken
    5\t641\t565\t717\tnegative\t109\tpage
    # retired: frames 1 to 4
    # retired: frame 8
    # 3 pages, 0 doubtful stretches, 0 steps reversed
    # incomplete from 717: the glass won't open
    """
  expected = """
    6\t365\t300\t430\tnegative\t109\tretaken
    7\t470\t400\t541\tnegative\t109\tretaken
    5\t641\t565\t717\tnegative\t109\tpage
    9\t866\t795\t937\tpositive\t150\tpage
    10\t1054\t1025\t1083\tpositive\t150\tdoubtful
    11\t1112\t1083\t1141\tpositive\t150\tdoubtful
    12\t1170\t1141\t1199\tpositive\t150\tdoubtful
    13\t1228\t1199\t1257\tpositive\t150\tdoubtful
    14\t1413\t1345\t1482\tpositive\t150\tpage
    # doubtful from 1025 to 1257: frames 10 to 13
    # retired: frames 1 to 4
    # retired: frame 8
    # 5 pages, 1 doubtful stretch, 0 steps reversed
    """

  with_tool(() => {
    expect resume_with(mixed_reel, rows) == CommandResult { stdout: "{header}{expected}\n" }
  })
}

test "a resumed page goes before an older version's row beyond the step" with scenarios {
  description = "negative 220 40 0; gap 300; page 140; gap 25; page 150; gap 25; page 130; gap 300"
  rows = """
    1\t370\t299\t441\tnegative\t109\tpage
    2\t705\t640\t770\tnegative\t109\tretaken
    # 2 pages, 0 doubtful stretches, 0 steps reversed
    # incomplete from 441: the glass won't open
    """
  expected = """
    1\t370\t299\t441\tnegative\t109\tpage
    3\t540\t464\t616\tnegative\t109\tpage
    2\t705\t640\t770\tnegative\t109\tretaken
    # 3 pages, 0 doubtful stretches, 0 steps reversed
    """

  with_tool(() => {
    expect resume_with(description, rows) == CommandResult { stdout: "{header}{expected}\n" }
  })
}

test "a second fault takes the place of the first" with scenarios {
  description = plain_reel.replace("page 130", "stuck-glass; page 130")
  expected = """
    1\t370\t299\t441\tnegative\t109\tpage
    2\t540\t464\t616\tnegative\t109\tpage
    3\t705\t639\t771\tnegative\t109\tpage
    # 3 pages, 0 doubtful stretches, 0 steps reversed
    # incomplete from 771: the glass won't open
    """

  with_tool(() => {
    expect resume_with(description, jammed_list.replace("4 steps", "0 steps")) == CommandResult {
      exit_code: 1,
      stdout: "{header}{expected}\n",
      stderr: "framefinder: the glass won't open, so the list is incomplete\n",
    }
  })
}

test "a jam on the way keeps the old step" with scenarios {
  expected = stuck_list.replace("the glass won't open", "the film is jammed")
  with_tool(() => {
    expect resume_with(mixed_reel.replace("page 130", "jam; page 130"), stuck_list)
      == CommandResult {
        exit_code: 1,
        stdout: "{header}{expected}\n",
        stderr: "framefinder: the film is jammed, so the list is incomplete\n",
      }
  })
}

test "a list may be resumed from the reel's end, but not from past it" with scenarios {
  description = "negative 220 40 0; gap 300; page 140; gap 25; page 150"
  expected = """
    1\t370\t299\t441\tnegative\t109\tpage
    2\t540\t464\t616\tnegative\t109\tpage
    # 2 pages, 0 doubtful stretches, 0 steps reversed
    """
  rows = "{expected}\n# incomplete from 616: the glass won't open"

  with_tool(() => {
    expect resume_with("{description}; gap 1", rows)
      == CommandResult { stdout: "{header}{expected}\n" }
    expect resume_with(description, rows)
      == refused("list.tsv: step 616 is past the reel's end, at 615")
  })
}

test "a resume's refusal names the file" with scenarios {
  with_tool(() => {
    expect resume_with(plain_reel, finished_list)
      == refused("list.tsv: the list has no incomplete line, so there's nothing to resume")
    expect resume_with(plain_reel, jammed_list.replace("2\t540", "1\t540"))
      == refused("list.tsv: line 3: frame 1 is listed twice")
    expect resume_with("gap 5; page 0", jammed_list)
      == refused("reel.txt: line 2: a width has to be at least 1")
    expect run_command("resume one x") == refused("\"x\": no such file or folder")
  })
}

test "a stretch that's resumed after a retake has two lines, and is retaken as one" with scenarios {
  rows = """
    4\t370\t300\t440\tnegative\t109\tretaken
    2\t494\t464\t524\tnegative\t109\tdoubtful
    3\t554\t524\t585\tnegative\t109\tdoubtful
    """
  notes = """
    # doubtful from 464 to 585: frames 2 to 3
    # retired: frame 1
    # 1 page, 1 doubtful stretch, 0 steps reversed
    # incomplete from 585: the film is jammed
    """
  expected = """
    {rows}
    5\t615\t585\t646\tnegative\t109\tdoubtful
    6\t676\t646\t707\tnegative\t109\tdoubtful
    7\t806\t730\t882\tnegative\t109\tpage
    # doubtful from 464 to 585: frames 2 to 3
    # doubtful from 585 to 707: frames 5 to 6
    # retired: frame 1
    # 2 pages, 2 doubtful stretches, 0 steps reversed
    """

  with_tool(() => {
    expect resume_with(overlap_reel, "{rows}\n{notes}")
      == CommandResult { stdout: "{header}{expected}\n" }
    expect retake_with(overlap_reel, expected, "replace 2 6; page 465 595; page 565 706").exit_code
      == 0
    expect retake_with(overlap_reel, expected, "replace 2 3; page 465 595")
      == refused("fix.txt: line 1: the group has only part of a doubtful stretch")
  })
}
