// Tells when a new id is an earlier one that has been retyped.
import unicode

// Two ids are one if they differ only in letter case, white space or invisible characters, and then
// they have the same key. Ids that merely look alike don't, so this isn't `unicode.name_key`.
pub fn id_key(id: Str) -> Text {
  claim never panics
  claim terminates

  var visible = ""
  for c in id.chars {
    if not c.is_space() and not unicode.is_default_ignorable(c) { visible.push_char(c) }
  }

  unicode.fold_full(visible)
}
