// The record, .nearby-undo.
import server/scenarios { CommandResult, read_file, remove_file, run_command, write_file }
import ../main { after_move, with_site }
import ../support/disk { all_files, as_map, permissions_of, set_permissions, site_files }
import ../support/fixtures { lima, lima_after, lima_report, odd_spellings }
import ../support/undo_checks { nothing_to_undo }

test "a run that moves nothing leaves the record as it is, or leaves none" with scenarios {
  with_site(each(lima, lima_after), () => {
    has_moves = site_files() == as_map(lima)
    expect run_command("move site").exit_code == 0
    after = all_files()
    expect after.has(".nearby-undo") == has_moves
    expect run_command("move site").exit_code == 0
    expect all_files() == after
  })
}

test "a record isn't listed, moved or read for names, even an inner site's" with scenarios {
  path = each(".nearby-undo", "common/.nearby-undo")
  with_site(lima, () => {
    write_file("site/{path}", "'logo.png'\ninclude \"gone\"")
    write_file("site/food/new.html", "<a href=/{path}>")
    expect run_command("plan site").stdout == lima_report + "5 files would move.\n"
  })
}

test "nothing moves if the record is damaged" with scenarios {
  files = lima + [(each(".nearby-undo", ".nearby-undo/x"), each("", "["))]
  with_site(files, () => {
    expect run_command(each("move site", "undo site")) == CommandResult {
      exit_code: 1,
      stderr: "nearby: \".nearby-undo\" is damaged, so remove it and run again\n",
    }

    expect all_files() == as_map(files)
  })
}

test "removing the record forgets the moves" with scenarios {
  after_move(lima, () => {
    remove_file("site/.nearby-undo")
    expect run_command("undo site") == nothing_to_undo
    expect all_files() == as_map(lima_after)
  })
}

test "the record has none of the files' text except paths" with scenarios {
  after_move(odd_spellings, () => {
    saved = read_file("site/.nearby-undo") else panic("there's no record")
    expect saved.contains("./../c/%78.png") and not saved.contains("secret")
  })
}

test "the first version's record opens, and a name after code doesn't stop its undo"
    with scenarios {
  files = [
    ("tours/index.html", `<img src="logo.png">`),
    ("tours/logo.png", "logo"),
    ("food/index.php", `<img src="<?= $base ?>logo.png">`),
  ]

  with_site(files, () => {
    checksum = "167f39b366a4230096857171087dbb8dcf298d1f585574b8d6747da8ce54cbc5"
    moves = `{"from":"common/logo.png","to":"tours/logo.png"},`
      + `{"from":"common/mapa.png","to":"tours/mapa.png"}`
    write_file(
      "site/.nearby-undo",
      checksum + ` {"entries":[{"number":1,"moves":[` + moves + "]}]}",
    )
    expect run_command("undo site").stdout == """
      Moves:
        tours/logo.png -> common/logo.png

      Gone:
        tours/mapa.png

      Put back 1 file, and corrected references in 1.

      """
  })
}

// The second version wrote these, in a move and an undo that were each cut short.
const saved_entry = `{"number":1,"moves":[{"from":"c/x.png","to":"a/x-2.png"}],"corrections":`
  + `{"a/p.html":{"digest":"53fb5ba8bfc4ed231e2cc1a25d50288b07dab0cd8fa677263e1ac51f79a22e38",`
  + `"old_paths":[[9,"./../c/x.png"]],"failed":[]}},"page_patterns":[],"stubs":{},`
  + `"folders":{"c":{"mode":488,"user":0,"group":0,"acls":{}}},"version":2}`

const saved_move = `{"moves":[{"from":"c/x.png","to":"a/x-2.png"}],"task":{"entry":`
  + saved_entry
  + `,"is_undo":false,"corrected":["a/p.html"],"old_names":{"unpulled":[],"baseless":[]},`
  + `"digests":{}}}`

const saved_undo = `{"moves":[{"from":"a/x-2.png","to":"c/x.png"}],"task":{"entry":`
  + saved_entry
  + `,"is_undo":true,"corrected":["a/p.html"],`
  + `"old_names":{"unpulled":["x.png"],"baseless":["x.png"]},"digests":`
  + `{"c/x.png":"2d711642b726b04401627ca9fbac32f5c8530fb1903cc4db02258717921a4881"}}}`

test "the second version's journals and record open" with scenarios {
  files = [("a/p.html", "<img src=./../c/x.png>"), ("a/x.png", "o"), ("c/x.png", "x")]
  with_site(files, () => {
    set_permissions("c", (0o750, 0, 0))
    write_file("site/.nearby-moves", saved_move)
    expect run_command("move site").stdout.starts_with("Finished an earlier move")
    expect read_file("site/.nearby-undo")?.cut(' ').1 == `{"entries":[` + saved_entry + "]}"

    write_file("site/.nearby-moves", saved_undo)
    expect run_command("undo site").stdout.starts_with("Finished an earlier undo")
    expect all_files() == as_map(files) and permissions_of("c") == (0o750, 0, 0)
  })
}
