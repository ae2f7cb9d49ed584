// Who may use a folder. A move notes this before it removes one, so that an undo can give it back.
import file_details
import io
import unix { FileControl, FileInfo }

type Mode = Int where 0 <= it <= 0o7777
type Id = Int where 0 <= it < 0xffff_ffff

// With an access control list, the mode's bits for the group may be more than the group has. So the
// mode alone could open a folder up.
pub data Permissions {
  mode: Mode,
  user: Id,
  group: Id,
  acls: Map<Text, List<u8>> = Map(),  // by the name of the attribute that has each
}

const acl_names: [Str] = ["system.posix_acl_access", "system.posix_acl_default"]

pub fn Permissions.of(folder: io.Folder) -> Permissions {
  found = file_details.metadata_of(folder)
  Permissions { mode: found.mode, user: found.user, group: found.group, acls: acls_of(folder) }
}

fn acls_of(folder: io.Folder) -> Map<Text, List<u8>> {
  var acls = Map<Text, List<u8>>()
  for name in acl_names {
    match FileInfo.get_attribute(folder.handle, name) {
      :ok(acl) => acls[name] = acl
      :failed(:missing | :unsupported) => {}
      :failed(reason) => fail folder.error("", reason)
    }
  }

  acls
}

// Takes a folder that we've just made. Its owner comes last, as we may not change it after that.
pub fn Permissions.give_to(self, folder: io.Folder) {
  where_allowed(() => file_details.set_metadata(folder, group: @group))

  // An empty list takes away one that the folder has inherited.
  inherited = acls_of(folder)
  for name in acl_names {
    if not @acls.has(name) and not inherited.has(name) { continue }
    acl = @acls.get(name) else []
    where_allowed(() => {
      if FileControl.set_attribute(folder.handle, name, acl) is :failed(reason) {
        fail folder.error("", reason)
      }
    })
  }

  where_allowed(() => file_details.set_metadata(folder, mode: @mode))
  where_allowed(() => file_details.set_metadata(folder, user: @user))
}

// Only root may give a folder away, a container may not know an id, and FAT has no modes or owners.
fn where_allowed(change: fn() fails io.Error) {
  change() catch io.Error { reason: :denied | :invalid | :unsupported, .. } {}
}
