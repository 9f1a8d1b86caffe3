// Works out a layout's id. docs/FORMAT.md defines it, so it mustn't change.

part of shape

fn id_of(parts: [Part]) -> u64 {
  var description = ""
  describe(parts, edit description)
  fnv.hash_64(description)
}

// Each name follows its size, so whatever characters it has, it can't pass for something else.
fn describe(parts: [Part], edit out: Text) {
  for part in parts {
    match part {
      :number(name, number) => out.add("{name.size}:{name}({number.name})")
      :bytes(name, size) => out.add("{name.size}:{name}(bytes{size})")
      :union(name, members) => {
        out.add("{name.size}:{name}(")
        for (member, contents) in members {
          out.add("{member.size}:{member}(")
          describe(contents, edit out)
          out.add(")")
        }

        out.add(")")
      }
    }
  }
}
