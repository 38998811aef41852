// Changes that a test makes to its simulated disk.
import file_details
import io
import system
import unix { FileControl }

// Each line is a folder, or a link as it's stored, as in "m/a/up -> ..".
pub fn make(lines: [Str]) {
  for line in lines {
    (path, stored) = line.cut_text(" -> ")
    target = stored else {
      io.make_folders(system.any_path(path))
      continue
    }

    file_details.with_parent(system.any_path(path), (folder, name) => {
      expect FileControl.any_link_in(target, folder.handle, name) is :done
    })
  }
}

// If the new name is taken, the two change places. Either way, it happens all at once.
pub fn rename(from: Str, to: Str) {
  file_details.with_parent(system.any_path(from), (source, name) => {
    file_details.with_parent(system.any_path(to), (target, new_name) => {
      expect FileControl.rename_new_in(source.handle, name, target.handle, new_name) is :done
        or FileControl.swap_in(source.handle, name, target.handle, new_name) is :done
    })
  })
}
