// Starting the broker. The tests of what it does then are in scenes/.
import server/scenarios { run_command }
import ./scenes/steps { send, with_server }

test "a backlog's size has to be a whole number in its range" with scenarios {
  scenarios.run(main, autostart: false, () => {
    for value in ["4095", "268435457", "0", "-1", "64k", "4096.5", ""] {
      for options in [
        "--listen 127.0.0.1:8090 --backlog {value}",
        "--backlog {value} --listen 127.0.0.1:8090",
      ] {
        ended = run_command(options)
        expect ended.exit_code == 2 and ended.stderr.contains("--backlog") and ended.stdout == ""
      }
    }

    help = run_command("--help").stdout
    expect ["--backlog BYTES", "4096 to 268435456", "16777216"].all(part => help.contains(part))
  })
}

test "the largest backlog may be chosen, before the address" with scenarios {
  scenarios.run(main, settings: ["--backlog", "268435456", "--listen", "127.0.0.1:8090"], () => {
    expect send("a", `compare {} {}`) == "ok\n"
  })
}

test "a second broker at the same address fails, and leaves the first alone" with scenarios {
  with_server(() => {
    second = run_command("--listen 127.0.0.1:8090")
    expect second.exit_code == 1 and second.stderr != "" and second.stdout == ""
    expect send("a", `compare {} {}`) == "ok\n"
  })
}
