// Collects a frame's signals as they're compiled, and finds those that overlap.

import ./packing { are_disjoint, are_sized, are_unconditional }
import ./placement { Placement }
import ./problem { Overlap }
import ./signal { Signal }

must only panic explicitly

// A signal that's faulty in some other way still takes its bits, so
// that an overlap with it is reported at once, and not after the other fault is mended.
internal type Layout {
  pub readonly size: Size,
  // In a page, the shared signals come first.
  pub readonly signals: List<Signal> = [],
  pub readonly shared_count: Size = 0,
  // The line of the first signal to take each bit. It's a map since a frame may be of any size.
  taken_bits: Map<Int, Int> = Map(),
  // In a page, the shared signals' bits are here instead, so that no page has to copy them.
  shared_bits: Map<Int, Int> = Map(),
} where shared_count <= signals.size
  claim are_sized(@signals, @size)
  claim are_disjoint(@signals)
  claim are_unconditional(@signals)
  claim every signal in @signals { is_taken(signal.field.placement, @taken_bits, @shared_bits) }
  claim every i in 0..@shared_count {
    is_taken(@signals[i].field.placement, @shared_bits, @shared_bits)
  }

spec fn is_taken(placement: Placement, bits: Map<Int, Int>, others: Map<Int, Int>) -> Bool {
  every index in 0..placement.length {
    bits.has(placement.position(index)) or others.has(placement.position(index))
  }
}

internal spec fn Layout.uses(self, bit: Int) -> Bool { @taken_bits.has(bit) or @shares(bit) }

internal spec fn Layout.shares(self, bit: Int) -> Bool { @shared_bits.has(bit) }

internal spec fn Layout.shares_like(self, other: Layout) -> Bool {
  @size == other.size
    and @shared_count == other.shared_count
    and identical(@shared_bits, other.shared_bits)
}

internal spec fn Layout.is_free(self, placement: Placement) -> Bool {
  every index in 0..placement.length { not @uses(placement.position(index)) }
}

internal fn Layout.new(size: Size) -> Layout { Layout { size } }

// Reserves a signal's bits, and keeps the signal unless it overlaps earlier ones. Returns an
// overlap for each of those.
internal fn Layout.keep_if_free(edit self, take signal: Signal, line: Int) -> List<Overlap> {
  proved require signal.field.frame_size == @size, signal.condition is none
  claim @shares_like(old self)
  claim identical(
    @signals,
    if result.is_empty() { old @signals + [old signal] } else { old @signals },
  )
  claim result.is_empty() == (old self).is_free(signal.field.placement)
  claim every bit: Int {
    @uses(bit) == ((old self).uses(bit) or signal.field.placement.covers(bit))
  }

  overlaps = @reserve(signal.field.placement, line)
  if overlaps.is_empty() { @signals.push(signal) }
  overlaps
}

// Takes a signal's bits. Returns an overlap for each earlier signal that has some of them.
internal fn Layout.reserve(edit self, placement: Placement, line: Int) -> List<Overlap> {
  claim @shares_like(old self) and identical(@signals, old @signals)
  claim is_taken(placement, @taken_bits, @shared_bits)
  claim result.is_empty() == (old self).is_free(placement)
  claim every bit: Int {
    @uses(bit) == ((old self).uses(bit) or placement.covers(bit))
  }

  claim if result.is_empty() {
    every signal in @signals { placement.avoids(signal.field.placement) }
  }

  var overlaps = List<Overlap>()
  for index in 0..placement.length {
    invariant every bit: Int {
      (@taken_bits.has(bit) or @shared_bits.has(bit))
        == ((old self).uses(bit) or any done in 0..index { placement.position(done) == bit })
    }

    bit = placement.position(index)
    if (@shared_bits.get(bit) else @taken_bits.get(bit)) is some(first) {
      if not overlaps.any(overlap => overlap.line == first) {
        overlaps.push(Overlap { bit, line: first })
      }
    } else {
      @taken_bits[bit] = line
    }
  }

  overlaps
}

// Makes the signals so far the shared ones. This is for a frame's first page.
internal fn Layout.share(edit self) {
  proved require every bit: Int { not @shares(bit) }
  claim @size == old @size and identical(@signals, old @signals) and @shared_count == @signals.size
  claim every bit: Int {
    @uses(bit) == (old self).uses(bit) and @shares(bit) == @uses(bit)
  }

  @shared_count = @signals.size
  @shared_bits = replace(edit @taken_bits, Map())
}

// Removes and returns a page's own signals, and frees their bits for the next page.
internal fn Layout.end_page(edit self) -> List<Signal> {
  claim @shares_like(old self)
  claim identical(@signals, (old @signals)[..@shared_count])
    and identical(result, (old @signals)[@shared_count..])
  claim every bit: Int { @uses(bit) == @shares(bit) }

  @taken_bits = Map()
  @signals.split_off(@shared_count)
}
