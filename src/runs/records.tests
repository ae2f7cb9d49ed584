// The record, .nearby-undo.
import server/scenarios { CommandResult, read_file, remove_file, run_command, write_file }
import ../main { after_move, with_site }
import ../support/disk { all_files, as_map, site_files }
import ../support/fixtures { lima, lima_after, lima_report, odd_spellings }
import ../support/undo_checks { nothing_to_undo }

test "a run that moves nothing leaves the record as it is, or leaves none" with scenarios {
  with_site(each(lima, lima_after), () => {
    has_moves = site_files() == as_map(lima)
    expect run_command("move site").exit_code == 0
    after = all_files()
    expect after.has(".nearby-undo") == has_moves
    expect run_command("move site").exit_code == 0
    expect all_files() == after
  })
}

test "a record isn't listed, moved or read for names, even an inner site's" with scenarios {
  path = each(".nearby-undo", "common/.nearby-undo")
  with_site(lima, () => {
    write_file("site/{path}", "'logo.png'\ninclude \"gone\"")
    write_file("site/food/new.html", "<a href=/{path}>")
    expect run_command("plan site").stdout == lima_report + "5 files would move.\n"
  })
}

test "nothing moves if the record is damaged" with scenarios {
  files = lima + [(each(".nearby-undo", ".nearby-undo/x"), each("", "["))]
  with_site(files, () => {
    expect run_command(each("move site", "undo site")) == CommandResult {
      exit_code: 1,
      stderr: "nearby: \".nearby-undo\" is damaged, so remove it and run again\n",
    }

    expect all_files() == as_map(files)
  })
}

test "removing the record forgets the moves" with scenarios {
  after_move(lima, () => {
    remove_file("site/.nearby-undo")
    expect run_command("undo site") == nothing_to_undo
    expect all_files() == as_map(lima_after)
  })
}

test "the record has none of the files' text except paths" with scenarios {
  after_move(odd_spellings, () => {
    saved = read_file("site/.nearby-undo") else panic("there's no record")
    expect saved.contains("./../c/%78.png") and not saved.contains("secret")
  })
}
