// These tests run the real main on a simulated machine.
import server/scenarios { CommandResult, run_command, write_file }

// Two levels that both read the font, between assets of their own.
fn with_game(scene: fn()) {
  files: List<(Str, [u8])> = [
    ("sizes", "4096 cave.map\n5000 cave.ogg\n100 font\n2048 town.map\n9000 town.ogg\n0 unused\n"),
    ("cave", "cave.ogg\nfont\ncave.map\n"),
    ("town", "town.ogg\nfont\ntown.map\n"),
  ]

  scenarios.run(main, autostart: false, files: files, scene)
}

fn refusal(message: Str) -> CommandResult {
  CommandResult { exit_code: 1, stderr: "discplan: {message}\n" }
}

test "plan reads the sizes and the traces" with scenarios {
  with_game(() => {
    expect run_command("plan sizes cave town") == CommandResult { stdout: "6 assets, 6 reads\n" }
  })
}

test "a trace may come from Windows" with scenarios {
  with_game(() => {
    expected = run_command("plan sizes cave")
    write_file("cave", "\u{feff}cave.ogg\r\nfont\r\ncave.map\r\n")
    expect run_command("plan sizes cave") == expected
  })
}

test "a mistake in the input names its file and line" with scenarios {
  with_game(() => {
    write_file("typo", "font\nfnot\n")
    expect run_command("plan sizes typo") == refusal("typo: line 2: there's no asset named fnot")
    expect run_command("plan cave town")
      == refusal("cave: line 1: expected a size in bytes (under 8 TiB), a space and a name")
    expect run_command("plan sizes nowhere") == refusal("nowhere: no such file or folder")
    expect run_command("plan sizes").exit_code == 2
  })
}
