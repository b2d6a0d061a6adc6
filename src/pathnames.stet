// Paths as text. Nothing here looks at the disk.
import system

// The folder that a path such as oak/a.csv is in.
pub fn parent(path: Str) -> Str { path.cut_last('/').0 }

// Returns the path of each folder on the way to this one, and then its own.
pub fn down_to(path: Str) -> List<Text> {
  (above, name) = path.cut_last('/')
  if name is none { [path] } else { down_to(above) + [copy path] }
}

// Whether the path is `top` or lies below it, by whole names. `top` may end in a slash.
pub fn is_within(path: Str, top: Str) -> Bool {
  path.strip_prefix(top.trim_suffix("/")) is some(rest) and (rest == "" or rest.starts_with("/"))
}

// The list and the shelf's indexes are UTF-8, so they can't give a reader any other path.
pub fn is_utf8(path: Str) -> Bool { system.raw_name_bytes(path) == path.bytes }

expect down_to("a/b/c") == ["a", "a/b", "a/b/c"]

test is_within {
  "a/b", "a/b"  => true
  "a/b", "a/"   => true
  "/a", "/"     => true
  "a/bc", "a/b" => false
  "a", "a/b"    => false
  "a", ""       => false
}
