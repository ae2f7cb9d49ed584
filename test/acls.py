#!/usr/bin/env python3
# An undo gives a folder its access control lists back, and takes away those that it would inherit.
# The simulated disk has no such lists, and the shell can't set one without setfacl.
import errno, os, struct, subprocess, sys

# This lets user 0 read, and not the folder's group. Each entry is a kind, rights and an id.
nobody = 0xFFFFFFFF
entries = [(1, 7, nobody), (2, 5, 0), (4, 0, nobody), (16, 5, nobody), (32, 0, nobody)]
acl = struct.pack("<I", 2) + b"".join(struct.pack("<HHI", *entry) for entry in entries)

os.makedirs("site/common/img")
open("site/common/img/x.png", "w").close()
with open("site/index.html", "w") as page:
    page.write("<img src=common/img/x.png>")

try:
    for kind in ["access", "default"]:
        os.setxattr("site/common", "system.posix_acl_" + kind, acl)
except OSError as error:
    if error.errno != errno.ENOTSUP:
        raise
    print("skipped, as this disk has no access control lists")
    sys.exit()


def permissions():
    return [
        (os.stat(path).st_mode, {name: os.getxattr(path, name) for name in os.listxattr(path)})
        for path in ["site/common", "site/common/img"]
    ]


before = permissions()
subprocess.run([os.environ["PROGRAM"], "move", "site"], check=True)
assert not os.path.exists("site/common")
subprocess.run([os.environ["PROGRAM"], "undo", "site"], check=True)
assert permissions() == before
