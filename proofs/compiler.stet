// How the compiler's state stands for the sections above the line that it has come to.

part of compiler

spec fn Compiler.tracks(self, above: [Section], line: Int) -> Bool {
  @has_keys_of(above, line)
    and @has_frame == rules.has_frame(above)
    and @open.tracks(rules.open_of(above), line)
}

spec fn Compiler.has_keys_of(self, above: [Section], line: Int) -> Bool {
  (every name: Text { @frame_names.has(name) == rules.has_name(above, name) })
    and (every id: u64 { @frame_ids.has(id) == rules.has_id(above, id) })
    and (every _, first in @frame_names { first < line })
    and (every _, first in @frame_ids { first < line })
}

// While a file has no problem, nothing that it declares is left out or changed.
spec fn Compiler.holds(self, above: [Section]) -> Bool {
  section = above.last() else return @frames.is_empty() and @open.header.name is none
  rules.are_frames_of(@frames, above[..above.size - 1]) and @open.holds(section)
}
