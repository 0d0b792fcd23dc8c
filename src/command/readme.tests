// README.md's examples run as they're shown.
import server/scenarios { run_command, write_file }
import ../diary
import ../main { with_folder }

const example = embed "../../example/"
const readme: [u8] = embed "../../README.md"

test "the example's report ends as the README shows" with scenarios {
  with_folder(diary.folder(""), () => {
    for (name, contents) in example { write_file("site/{name}", contents) }
    ending = run_command("site").stdout.lines().last_items(8).map(line => "  {line}\n").join("")
    expect ending.contains("5 visits, 24.00 crew hours, 6 idle days") and readme.contains(ending)
  })
}

test "the example has the rates that it needs, and its charges are as the README shows"
    with scenarios {
  with_folder(diary.folder(""), () => {
    for (name, contents) in example { write_file("site/{name}", contents) }
    expect run_command("site --charges").stdout.contains(" cost 2119.50,")
    shown = run_command("site --charges --from 2026-03-26").stdout
      .lines()
      .map(line => if line == "" { "\n" } else { "    {line}\n" })
      .join("")
    expect shown.contains(" cost 438.00,") and readme.contains(shown)
  })
}
