// The permissions, owner and group that an undo gives a folder.
import io
import server/scenarios { main_host, power_loss, remove_file, run_command, write_file }
import ../main { with_site }
import ../record
import ../support/disk {
  all_files, all_folders, all_permissions, as_map, permissions_of, set_permissions,
  vary_permissions,
}
import ../support/fixtures { plaza }
import ../support/model
import ../support/stops { kill_at_each_operation }

const private = (0o700, 0, 0)

const for_a_team = (0o2770, 1001, 2002)

fn expect_permissions_survive(stopped_undo: fn()) {
  with_site(plaza, () => {
    (folders, permissions) = (all_folders(), vary_permissions())
    io.sync_tree("site")
    expect run_command("move site").exit_code == 0
    stopped_undo()
    for at, path in folders {
      expect permissions_of(path) is none or permissions_of(path) == permissions[at]
    }

    _ = run_command("undo site")
    power_loss()
    expect all_folders() == folders and all_permissions() == permissions
  })
}

test "an undo gives a removed folder its permissions, owner and group" with scenarios {
  with_site(plaza, () => {
    set_permissions("common", private)
    set_permissions("common/img", for_a_team)
    for command in ["move site", "undo site"] { expect run_command(command).exit_code == 0 }
    expect permissions_of("common") == private and permissions_of("common/img") == for_a_team
  })
}

test "a folder gets its permissions from whichever undo makes it" with scenarios {
  with_site([("a/p.html", "<img src=../c/x.png>"), ("c/x.png", ""), ("c/y.png", "")], () => {
    set_permissions("c", for_a_team)
    expect run_command("move site").exit_code == 0
    write_file("site/b/p.html", "<img src=../c/y.png>")
    expect model.listed(run_command("move site").stdout, "Emptied folders") == ["c"]
    remove_file("site/b/y.png")
    expect run_command("undo site").exit_code == 0 and permissions_of("c") is none
    expect run_command("undo site").exit_code == 0 and permissions_of("c") == for_a_team
  })
}

test "a folder that's there already is left alone" with scenarios {
  with_site(plaza, () => {
    for path in ["common", "common/img"] { set_permissions(path, for_a_team) }
    expect run_command("move site").exit_code == 0
    io.make_folders("site/common")
    made = permissions_of("common")
    expect run_command("undo site").exit_code == 0
    expect permissions_of("common") == made and permissions_of("common/img") == for_a_team
  })
}

test "a folder that can't be given away still gets its mode, and a group that we're in"
    with scenarios {
  with_site(plaza, () => {
    set_permissions("common", (0o2770, 1001, 7))
    set_permissions("common/img", (0o750, 1001, 8))
    expect run_command("move site").exit_code == 0
    main_host().edit_disk(disk => { (disk.user, disk.group) = (5, 7) })
    expect run_command("undo site").exit_code == 0
    expect permissions_of("common") == (0o2770, 5, 7)
    expect permissions_of("common/img") == (0o750, 5, 7)
  })
}

test "a move that an older version recorded is taken back, with default permissions"
    with scenarios {
  with_site([("a/p.html", "<img src=x.png>"), ("a/x.png", "x")], () => {
    body = `{"entries":[{"number":1,"moves":[{"from":"c/x.png","to":"a/x.png"}]}]}`
    write_file("site/.nearby-undo", "{record.digest(body)} {body}")
    expect run_command("undo site").exit_code == 0
    expect all_files() == as_map([("a/p.html", "<img src=../c/x.png>"), ("c/x.png", "x")])
    expect permissions_of("c") == permissions_of("a")
  })
}

test "wherever an undo is killed, each folder is missing or has its permissions" with scenarios {
  set_time_limit(120s)
  expect_permissions_survive(() => { _ = kill_at_each_operation("undo site") })
}

test "whatever fails in an undo, each folder is missing or has its permissions" with scenarios {
  set_time_limit(120s)
  expect_permissions_survive(() => { _ = simulate(() => run_command("undo site")) })
}
