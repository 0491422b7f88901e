// How the compiler's state stands for the sections above the line that it has come to.

part of compiler

spec fn Compiler.tracks(self, above: [Section], line: Int) -> Bool {
  @has_keys_of(above, line) and @has_frame == rules.has_frame(above) and match @open {
    some(open) => above.last() is some(section) and open.tracks(section, line)
    none => above.is_empty()
  }
}

spec fn Compiler.has_keys_of(self, above: [Section], line: Int) -> Bool {
  (every name: Text { @frame_names.has(name) == rules.has_name(above, name) })
    and (every id: u64 { @frame_ids.has(id) == rules.has_id(above, id) })
    and (every _, first in @frame_names { first < line })
    and (every _, first in @frame_ids { first < line })
}

spec fn OpenFrame.tracks(self, section: Section, line: Int) -> Bool {
  @header == section.header
    and @layout.size == (@header.size else 0)
    and (every name: Text { @signal_names.has(name) == section.has_signal(name) })
    and (every _, first in @signal_names { first < line })
    and (every bit: Int { @layout.uses(bit) == section.uses(bit) })
}

// While a file has no problem, nothing that it declares is left out or changed.
spec fn Compiler.holds(self, above: [Section]) -> Bool {
  open = @open else return above.is_empty() and @frames.is_empty()
  section = above.last() else return false
  rules.are_frames_of(@frames, above[..above.size - 1]) and open.holds(section)
}

spec fn OpenFrame.holds(self, section: Section) -> Bool {
  @header.name is not none
    and @header.size is not none
    and rules.are_signals_of(@layout.signals, section.signals)
}
