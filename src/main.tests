// These tests run the real main on a simulated machine.
import server/scenarios { CommandResult, run_command, write_file }

fn with_tool(scene: fn()) {
  scenarios.run(
    main,
    autostart: false,
    files: [("plan", `say "Go" run for 100m`), ("log", "25,100\n"), ("bad", "\njog\n")],
    scene,
  )
}

test "the log comes from a file or from standard input" with scenarios {
  with_tool(() => {
    stdout = """
      0:00.0    0 m  spoken  "Go" until 0:01.0, on time (line 1)
      0:25.0  100 m  end     The workout is complete

      1 prompt: 1 spoken, 0 shortened, 0 dropped, 0 cancelled.

      """

    expect run_command("plan log") == CommandResult { stdout }
    expect run_command("plan -", input: "25,100") == CommandResult { stdout }
  })
}

test "a mistake names its file and line, and exits with 1" with scenarios {
  with_tool(() => {
    expect run_command("plan bad") == CommandResult {
      exit_code: 1,
      stderr: "cues: bad:2: expected a time and a distance, such as 1:30,400\n",
    }

    write_file("plan", "\n\nrun for 0s")
    expect run_command("plan log")
      == CommandResult { exit_code: 1, stderr: "cues: plan:3: this time has to be more than 0\n" }

    write_file("plan", [u8(0xff)])
    expect run_command("plan log")
      == CommandResult { exit_code: 1, stderr: "cues: plan:1: this line isn't UTF-8 text\n" }
  })
}

test "`extend` on a repeat, or `trim` on a run with no limit, is a mistake" with scenarios {
  with_tool(() => {
    (word, line, plan) = each(
      ("extend", 2, "run for 1min\nrepeat for 5min extend for 5s clear \{\n  run for 1min\n}\n"),
      ("trim", 1, "run \"Set\" trim for 30m clear \{\n  run for 1min\n}\n"),
    )

    write_file("plan", plan)
    expect run_command("plan -", input: "100,300\n") == CommandResult {
      exit_code: 1,
      stderr: "cues: plan:{line}: `{word}` goes straight after the last limit of a `run`\n",
    }
  })
}

test "`early` on a reminder, or with a distance, is a mistake" with scenarios {
  with_tool(() => {
    (plan, message) = each(
      (
        "run for 2min \{\n  every 30s say \"Relax\" early 2s\n}\n",
        "only a cue can be `early`, and this is a reminder",
      ),
      (
        "run for 1min\nsay \"Go\" early 10m\nrun for 1min\n",
        "after `early`, expected a time, but found a distance",
      ),
    )

    write_file("plan", plan)
    expect run_command("plan -", input: "200,600\n")
      == CommandResult { exit_code: 1, stderr: "cues: plan:2: {message}\n" }
  })
}

test "a missing file or operand exits with 2" with scenarios {
  with_tool(() => {
    expect run_command("plan x")
      == CommandResult { exit_code: 2, stderr: "cues: \"x\": no such file or folder\n" }
    expect run_command("plan").exit_code == 2
    expect run_command("--help").stdout.contains("WORKOUT LOG")
  })
}

test "a comment ends with its line, even if that's at a lone CR" with scenarios {
  with_tool(() => {
    write_file("plan", "say \"Go\" run for 100m  # hard\rquiet \"Road\" from 0m to 90m\r")
    expect run_command("plan log").stdout.contains("0 spoken, 0 shortened, 1 dropped")
    expect run_command("plan -", input: "10,40  # lap\r25,100\r").stdout.contains("is complete")
  })
}

test "it makes no difference how each line ends" with scenarios {
  with_tool(() => {
    ends: List<Text> = ["\n", "\r\n", "\r", "\u{85}", "\u{2028}", "\u{2029}"]
    (first, second) = (ends[each(0..6)], ends[each(0..6)])
    (name, lines) = each(
      ("plan", [`run for 50m  # easy`, `quiet "Road" from 0m to 60m`, `say "Go" run for 50m`]),
      ("plan", ["# Tuesday", "run for 50m  # easy", "jog"]),
      ("plan", ["run for 50m", `say "Go`, `on"`]),
      ("log", ["time,distance", "10,40  # lap", "25,100"]),
      ("log", ["# Tuesday", "10,40  # lap", "25,30"]),
    )

    write_file(name, "{lines[0]}\n{lines[1]}\n{lines[2]}")
    expected = run_command("plan log")
    write_file(name, "{lines[0]}{first}{lines[1]}{second}{lines[2]}")
    expect run_command("plan log") == expected
  })
}

test "a byte that isn't UTF-8 is refused with its line" with scenarios {
  with_tool(() => {
    (name, end, before) = (each("plan", "log"), each("\n", "\r\n", "\r"), each(0..3))
    write_file(name, concat(["# café{end}".repeat(before), [u8(0xe9)], end, [u8(0xff)]]))
    expect run_command("plan log") == CommandResult {
      exit_code: 1,
      stderr: "cues: {name}:{before + 1}: this line isn't UTF-8 text\n",
    }
  })
}

test "a session of over an hour, in mixed units and with CR LF line ends" with scenarios {
  with_tool(() => {
    plan = """
      # Sunday
      run "Out" for 1:00:00  # easy
      run "Mile" for 1mi \{
        say "Last mile"
        with 0.25 mi left say "Quarter to go"
      }

      """

    stdout = """
         0:00.0      0 m  begin   Out
      1:00:00.0  10000 m  begin   Mile
      1:00:00.0  10000 m  spoken  "Last mile" until 1:00:01.5, on time (line 4)
      1:05:01.7  11207 m  spoken  "Quarter to go" until 1:05:03.7, on time (line 5)
      1:06:42.3  11609 m  end     The workout is complete

      2 prompts: 2 spoken, 0 shortened, 0 dropped, 0 cancelled.

      """

    write_file("plan", plan.replace("\n", "\r\n"))
    write_file("log", "time,distance\r\n0,0\r\n1h,10km\r\n1:10:00,12400\r\n")
    expect run_command("plan log") == CommandResult { stdout }
  })
}

test "a log that goes backward or is missing is named" with scenarios {
  with_tool(() => {
    write_file("w.cues", "run for 1min\n")
    write_file("log.csv", "time,distance\n30,100\n60,90\n")
    expect run_command("w.cues log.csv") == CommandResult {
      exit_code: 1,
      stderr: "cues: log.csv:3: the distance goes down, but it's the total since the start\n",
    }

    expect run_command("w.cues missing.csv")
      == CommandResult { exit_code: 2, stderr: "cues: \"missing.csv\": no such file or folder\n" }
  })
}
