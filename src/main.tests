// These tests run the real main on a simulated machine.
import server/scenarios { CommandResult, run_command, write_file }
import ./helpers { university_json }

fn with_tool(scene: fn()) {
  scenarios.run(main, autostart: false, files: [("university.json", university_json)], scene)
}

fn refusal(message: Str) -> CommandResult {
  CommandResult { exit_code: 1, stderr: "curriculum: {message}\n" }
}

test "check accepts the example, and says what is wrong with another catalog" with scenarios {
  with_tool(() => {
    expect run_command("check university.json")
      == CommandResult { stdout: "The catalog is valid: 17 terms, 16 courses and 4 editions.\n" }

    write_file("bad.json", university_json.utf8_lossy().replace("CS-2022", "CS-2019"))
    expect run_command("check bad.json") == refusal("bad.json: the edition CS-2019 is listed twice")
  })
}

test "a missing file or a wrong command line exits with 2" with scenarios {
  with_tool(() => {
    expect run_command("check x")
      == CommandResult { exit_code: 2, stderr: "curriculum: \"x\": no such file or folder\n" }
    expect run_command("check").exit_code == 2
  })
}
