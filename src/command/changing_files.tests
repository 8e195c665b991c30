// Files that change while the tool is reading them.
import file_details
import io
import sim
import system
import server/scenarios { CommandResult, main_host, run_command, wait, write_file }
import ../main { Files, mapped, unmapped, with_files, write_files }

// How a writer leaves a file. A `backdated` one has its old size, and its old time too.
type Change = overwritten | backdated | cut_short | emptied | grown | not_utf8

fn change_file(name: Str, change: Change) {
  path = system.any_path(name)
  main_host().run_function(() => {
    file = io.open_to_write(path)
    was = file_details.metadata_of(file)
    digit = io.read(path).find_last('5') else io.read(path).find_last('6') else panic("it's there")
    match change {
      :overwritten | :backdated => file.write_at(digit, "4")
      :cut_short => file.resize(digit)
      :emptied => file.resize(0)
      :grown => file.add("Tea,")
      :not_utf8 => file.write_at(digit, [0xff])
    }

    if change is :backdated { file_details.set_times(path, was.modified, was.accessed) }
  })
}

fn unlink_spending(is_removed: Bool) {
  main_host().run_function(() => {
    if is_removed { io.remove("s") } else { io.save("s", "{unmapped.spending}Works,Power,1\n") }
  })
}

// Runs the command once for each of its file operations, with `interfere` just before that one.
// Returns each outcome, and whether the tool had a file open at that point. The last run ends
// before it's disturbed.
fn outcomes_during(
  arguments: Str,
  files: Files,
  interfere: concurrent fn(),
) -> List<(CommandResult, Bool)> {
  var outcomes = List<(CommandResult, Bool)>()
  loop {
    write_files(files)
    wait(1s)
    (outcome, is_open) = sim.pause_at_file_operation(
      outcomes.size + 1,
      1m,
      () => run_command(arguments),
      _ => {
        is_open = main_host().edit_disk(disk => disk.open_count() > 0)
        interfere()
        is_open
      },
    )

    outcomes.push((outcome, is_open else false))
    if is_open is none { return outcomes }
  }
}

fn stages_of(outcomes: [(CommandResult, Bool)]) -> List<CommandResult> {
  var stages = outcomes.map(((outcome, _)) => outcome)
  stages.dedup()
  stages
}

fn changed(name: Str) -> CommandResult {
  stderr = "emissions: {name}: the file changed while it was being read\n"
  CommandResult { exit_code: 2, stderr }
}

// A header of two lines makes the quick reader give up, so that file is read twice.
const noted_spending = "department,industry,amount,\"a\nb\"\nWorks,Steel,750,\n"
const noted_ledger = "department,category,amount,\"a\nb\"\nWorks,Metal,750,\n"
const noted_purchases = "\"a\nb\",Steel,Power\nSteel,,50\nPower,50,0\n"
const ledger_and_map = "department,category,amount,industry,percent\nWorks,Metal,700,Steel,50\n"

test "a change to a file is refused, from its first reading to the end of its last" with scenarios {
  (files, arguments, name) = each(
    (unmapped, "i p s", "i"),
    (unmapped, "i p s", "p"),
    (Files { purchases: noted_purchases }, "i p s", "p"),
    (unmapped, "i p s", "s"),
    (Files { spending: noted_spending }, "i p s", "s"),
    (mapped, "i p s --map m", "s"),
    (Files { ..mapped, spending: noted_ledger }, "i p s --map m", "s"),
    (mapped, "i p s --map m", "m"),
    (Files { spending: ledger_and_map }, "i p s --map s", "s"),
  )

  change = each(Change.all)
  with_files(files, () => {
    before = run_command(arguments)
    change_file(name, change)
    after = run_command(arguments)
    expect before.exit_code == 0 and after != before

    outcomes = outcomes_during(arguments, files, () => change_file(name, change))
    expect stages_of(outcomes) == [after, changed(name), before]

    // The refusals begin before the file is open, so no reading saw the change and went on.
    first_refused = outcomes.first_where(((outcome, _)) => outcome != after)
    expect first_refused == (changed(name), false)
  })
}

// The quick reader learns the file's size and its columns before it reads the rows.
test "spending that's rewritten while it's read isn't mixed with what was there" with scenarios {
  reordered = "industry,department,amount\nPower,Office,20\n"
  with_files(unmapped, () => {
    before = run_command("i p s")
    write_file("s", reordered)
    after = run_command("i p s")

    outcomes = outcomes_during("i p s", unmapped, () => write_file("s", reordered))
    expect stages_of(outcomes) == [after, changed("s"), before]
  })
}

test "a file that's renamed over or removed is only refused if it has yet to be opened"
    with scenarios {
  (contents, is_removed) = (each(unmapped.spending, noted_spending), each(false, true))
  files = Files { spending: contents }
  with_files(files, () => {
    before = run_command("i p s")
    unlink_spending(is_removed)
    after = run_command("i p s")

    outcomes = outcomes_during("i p s", files, () => unlink_spending(is_removed))
    expect stages_of(outcomes) == [after, changed("s"), before]
    expect outcomes.has((changed("s"), true)) == (contents == noted_spending)
  })
}
