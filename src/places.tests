import file_details
import system { FakeDisk }

with Fs, Disk, FileInfo, FileControl = FakeDisk.new()

// Each folder is named after its role, except for the one that's at `path`.
fn places_with(role: Str, path: Path) -> Places {
  Places {
    export: if role == "export" { path } else { "export" },
    vault: if role == "vault" { path } else { "vault" },
    staging: if role == "staging" { path } else { "staging" },
    delivery: if role == "delivery" { path } else { "delivery" },
  }
}

test "folders that have to be apart are refused if either is inside the other" {
  (first, second) = each(
    ("vault", "delivery"),
    ("export", "delivery"),
    ("staging", "delivery"),
    ("export", "vault"),
    ("staging", "export"),
  )
  (inner, outer) = each((first, second), (second, first))
  io.make_folders("./{outer}/below")
  file_details.make_symlink_below(io.Folder.open_to_edit("."), "link", "{outer}/below")

  paths: List<Path> = ["./{outer}", "./{outer}/below", "./{outer}/not/made", "link", "link/new"]
  for path in paths {
    expect places_with(inner, path).check_apart() fails Refusal {
      message: "the {first} and {second} folders can't be inside one another",
    }
  }
}

test "staging may be in the vault, and one folder's name may begin with another's" {
  expect places_with("staging", "vault/staging").check_apart() succeeds
  expect places_with(each("export", "vault", "staging"), "delivery-2").check_apart() succeeds
}
