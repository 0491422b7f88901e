// How an open frame stands for the lines of its section so far.

part of open_frame

pub spec fn OpenFrame.tracks(self, section: Section, line: Int) -> Bool {
  @header == section.header
    and @layout.size == (@header.size else 0)
    and @tracks_names(section.signals_in_scope(), line)
    and @tracks_bits(section.signals_in_scope())
    and @tracks_shared(if section.pages.is_empty() { [] } else { section.signals })
    and @tracks_selector(section)
    and @tracks_pages(section, line)
}

spec fn OpenFrame.tracks_names(self, signals: [SignalLine], line: Int) -> Bool {
  (every name: Text {
    (@shared_names.has(name) or @signal_names.has(name)) == rules.has_signal(signals, name)
  }) and (every _, first in @signal_names { first < line })
}

spec fn OpenFrame.tracks_bits(self, signals: [SignalLine]) -> Bool {
  every bit: Int { @layout.uses(bit) == rules.uses(signals, bit) }
}

spec fn OpenFrame.tracks_shared(self, signals: [SignalLine]) -> Bool {
  (every name: Text { @shared_names.has(name) == rules.has_signal(signals, name) })
    and (every bit: Int { @layout.shares(bit) == rules.uses(signals, bit) })
}

spec fn OpenFrame.tracks_selector(self, section: Section) -> Bool {
  (@selector is none) == (section.selector is none)
    and identical(@selector?.range, section.selector?.range)
}

spec fn OpenFrame.tracks_pages(self, section: Section, line: Int) -> Bool {
  (every name: Text { @page_names.has(name) == section.has_page(name) })
    and (every _, first in @page_names { first < line })
    and match @paging {
      some(paging) => not section.pages.is_empty()
        and every value: i128 { paging.has(value) == section.has_value(value) }
      none => section.pages.is_empty()
    }
}

// While a file has no problem, nothing that the section declares is left out or changed.
pub spec fn OpenFrame.holds(self, section: Section) -> Bool {
  @header == section.header
    and @layout.size == @header.size
    and @header.name is not none
    and rules.are_signals_of(@layout.signals, section.signals_in_scope())
    and (section.selector is none or any declared in section.signals { declared.is_selector })
    and match @paging {
      some(paging) => section.pages.last() is some(open)
        and section.selector is not none
        and @layout.shared_count == section.signals.size
        and rules.are_pages_of(paging.pages, section.pages[..section.pages.size - 1])
        and paging.open == open.header
        and open.header.is_complete()
      none => section.pages.is_empty()
    }
}
