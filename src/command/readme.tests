// README.md's examples run as they're shown.
import server/scenarios { run_command, write_file }
import ../diary
import ../main { with_folder }

const example = embed "../../example/"
const readme: [u8] = embed "../../README.md"

fn with_example(scene: fn()) {
  with_folder(diary.folder(""), () => {
    for (name, contents) in example { write_file("site/{name}", contents) }
    scene()
  })
}

test "each command in the README prints all that's shown, and nothing else" with scenarios {
  (options, sample) = each(
    ("--lot 14", "5 visits, 24.00 crew hours, 6 idle days"),
    ("--charges --from 2026-03-26", " cost 438.00,"),
  )
  with_example(() => {
    shown = run_command("site {options}").stdout
      .lines()
      .map(line => if line == "" { "\n" } else { "    {line}\n" })
      .join("")
    (_, some(rest)) = readme.cut_bytes("    $ tmp/comeback example {options}\n{shown}\n")
      else panic("the README doesn't show this output")
    expect shown.contains(sample) and not rest.starts_with(" ")
  })
}

test "the example's whole report ends with the chain that the README shows" with scenarios {
  with_example(() => {
    ending = run_command("site").stdout.lines().last_items(8).map(line => "    {line}\n").join("")
    expect ending.contains("5 visits, 24.00 crew hours, 6 idle days") and readme.contains(ending)
  })
}

test "the example has all the rates that it needs" with scenarios {
  with_example(() => {
    expect run_command("site --charges").stdout.contains(" cost 2119.50,")
  })
}
