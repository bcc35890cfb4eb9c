// Works out the folder that --out names.
import cli
import io
import system { Setting }

// No name can be added to a Path that ends in "/.", so any such ending is dropped.
pub fn folder_named(out: cli.File) -> Path {
  if not has_empty_ending(out.text()) { return out.path() }
  folders = route_to(out.setting())
  "{folders[folders.size - 1]}"
}

pub fn has_empty_ending(path: Str) -> Bool { path.ends_with("/.") or path.ends_with("/") }

// Whether the way to the folder is barred at a link. The limits in package.stet bar any link that
// leads out of the working folder.
pub fn is_behind_link(out: cli.File) -> Bool {
  claim never uses files except [files.read]

  for folder in reverse route_to(out.setting()) {
    if not is_barred("{folder}") { return false }
    if is_link("{folder}") { return true }
  }

  false
}

fn is_barred(path: Path) -> Bool {
  _ = io.stat(path) catch e { return e.reason is :denied }
  false
}

// It's false for a name that can't be looked at, such as one that's itself behind a link.
fn is_link(path: Path) -> Bool {
  stat = io.stat_no_follow(path) catch _ { return false }
  stat?.kind == :link
}

// For "a/./b/." these are "a" and "a/b".
fn route_to(folder: Setting) -> List<Setting> {
  names = folder.split_settings("/")
  var route: List<Setting> = [if names[0].is_empty() { "/" } else { names[0] }]
  for name in names[1..] {
    if name != "" and name != "." { route.push(route[route.size - 1].join_path(name)) }
  }

  route
}
