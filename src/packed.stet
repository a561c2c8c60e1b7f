// A list of numbers that each take the same number of bits, which is as few as the largest needs.
part proofs/packed

import parallel

// Up to this width, one load of eight bytes covers a number wherever it starts.
pub type Width = Int where 1 <= it <= 56

pub type Packed {
  pub readonly width: Width,
  pub readonly size: Size = 0,
  bytes: List<u8> = List.filled(padding, u8(0)),
}

// Any number can be read or written as part of a whole word.
const padding = 16

// The numbers that a core packs at a time. They fill whole words at any width.
const batch_size = 1 << 16

pub fn width_of(largest: Size) -> Width {
  claim largest < 1 << result

  max(u64(largest).bit_width(), 1)
}

fn byte_count(size: Size, width: Width) -> Size { size * width / 8 + padding }

pub fn new(width: Width) -> Packed { Packed { width } }

pub fn of(numbers: [Size]) -> Packed {
  claim result.size == numbers.size and every at, number in numbers { result.item(at) == number }

  var packed = new(width_of(numbers.max() else 0))
  packed.extend_by(numbers.size, at => numbers[at])
  packed
}

// Calls `number_at` on every core.
pub inline fn filled_by(size: Size, width: Width, number_at: pure fn(Size) -> Size) -> Packed {
  var bytes = List.filled(byte_count(size, width), u8(0))
  parallel.parts(edit bytes, batch_bounds(size, width), (batch, edit part) => {
    first = batch * batch_size
    pack(edit part, 0, width, min(batch_size, size - first), at => number_at(first + at))
  })

  Packed { width, size, bytes }
}

fn batch_bounds(size: Size, width: Width) -> List<Int> {
  List.filled_by(size.ceil_div(batch_size), batch => batch * batch_size * width / 8)
    + [byte_count(size, width)]
}

// Writes `count` numbers from the bit `start` on, a whole word at a time.
inline fn pack(
  edit bytes: [u8],
  start: Size,
  width: Width,
  count: Size,
  number_at: fn(Size) -> Size,
) {
  claim every k in 0..start { bit_in(bytes, k) == bit_in(old bytes, k) }
  claim every i in 0..count { has_number(bytes, start + i * width, width, number_at(i)) }

  var at = start / 8, used = start % 8, all: u64 = 0
  var word = u64(bytes[at]) & ((u64(1) << used) - 1)
  proof first_word(bytes, start)
  for i in 0..count {
    invariant 0 <= at and 0 <= used < 64 and 8 * at + used == start + i * width
    invariant if all >> width == 0 { word >> used == 0 }
    invariant every k in 0..start { bit_with(bytes, at, word, k) == bit_in(old bytes, k) }
    invariant if all >> width == 0 {
      every e in 0..i {
        start + e * width + width <= 8 * at + used
          and has_number_with(bytes, at, word, start + e * width, width, number_at(e))
      }
    }

    number = u64(number_at(i))
    spec (bytes_before, at_before, word_before, used_before) = (bytes, at, word, used)
    prove ((all | number) >> width == 0) == (all >> width == 0 and number >> width == 0) by bits
    all |= number
    word |= number <<% used
    used += width
    if used >= 64 {
      bytes.store_le64(at, word)
      at += 8
      used -= 64
      word = number >> (width - used)
    }

    proof one_more_number(
      bytes_before, at_before, word_before, used_before, bytes, at, word, width, number,
    )
  }

  spec unflushed = bytes
  if used > 0 {
    bytes.store_le64(at, word)
    proof stored_bits(unflushed, bytes, at, word)
  }

  prove every k in 0..8 * at + used { bit_in(bytes, k) == bit_with(unflushed, at, word, k) }
  if (all >> width) != 0 { panic("a number is too wide for its list") }
}

// The number at a position, for claims to use.
pub spec fn Packed.item(self, at: Int) -> Int {
  claim 0 <= result < 1 << 56

  number_at_bit(@bytes, at * @width, @width)
}

spec fn number_at_bit(bytes: [u8], bit: Int, width: Width) -> Int {
  opaque

  claim 0 <= result < 1 << 56

  if bit < 0 { return 0 }
  Int((word_in(bytes, bit / 8) >> (bit % 8)) & ((u64(1) << width) - 1))
}

pub inline fn Packed.at(self, at: Size) -> Size {
  require at < @size
  claim result == @item(at)

  bit = at * @width
  proof loaded_word(@bytes, bit / 8)
  Int((@bytes.load_le64(bit >> 3) >> (bit & 7)) & ((u64(1) << @width) - 1))
}

pub inline fn Packed.prefetch(self, at: Size) { @bytes.prefetch((at * @width) >> 3) }

// Past the first few lines of a long range, the processor's own prefetching takes over.
pub inline fn Packed.prefetch_range(self, start: Size, end: Size) {
  first = (start * @width) >> 3
  for at in first..min(((end * @width) >> 3) + 64, first + 2048) by 64 { @bytes.prefetch(at) }
}

pub spec fn Packed.is_in_order(self, start: Int, end: Int) -> Bool {
  start <= end and every later in start..end {
    every earlier in start..later { @item(earlier) <= @item(later) }
  }
}

pub inline fn Packed.check_order(self, start: Size, end: Size) -> Bool {
  claim result == @is_in_order(start, end)

  var last: Size = 0
  for at in start..end {
    number = @at(at)
    if number < last { return false }
    last = number
  }

  start <= end
}

// Whether the numbers from `start` to `end`, which must be in order, have this one.
pub fn Packed.has_in_order(self, start: Size, end: Size, number: Size) -> Bool {
  claim if @is_in_order(start, end) {
    result == any position in start..end { @item(position) == number }
  }

  at = @first_at_least(start, end, number)
  at < end and @at(at) == number
}

// Returns `end` if there's none. The numbers from `start` to `end` must be in order.
pub fn Packed.first_at_least(self, start: Size, end: Size, number: Size) -> Size {
  claim if @is_in_order(start, end) {
    start <= result <= end and every at in start..end { (at < result) == (@item(at) < number) }
  }

  var low = start, count = end - start
  while count > 1 {
    invariant if @is_in_order(start, end) {
      start <= low
        and count >= 0
        and low + count <= end
        and (every at in start..low { @item(at) < number })
        and every at in low + count..end { @item(at) >= number }
    }

    half = count / 2
    low += half * Int(@at(low + half - 1) < number)
    count -= half
  }

  low + Int(count == 1 and @at(low) < number)
}

pub fn Packed.reserve(edit self, more: Size) {
  claim identical(self, old self)

  @bytes.reserve_exact(byte_count(@size + more, @width) - @bytes.size)
}

// Empties the list, and keeps its memory for numbers of another width.
pub fn Packed.reset(edit self, width: Width) {
  @bytes.clear()
  @bytes.grow_to(padding, 0)
  (@width, @size) = (width, 0)
}

pub inline fn Packed.extend_by(edit self, count: Size, number_at: fn(Size) -> Size) {
  claim @size == old @size + count
  claim every at in 0..old @size { @item(at) == (old self).item(at) }
  claim every at in old @size..@size { @item(at) == number_at(at - old @size) }

  @bytes.grow_to(byte_count(@size + count, @width), 0)
  prove every k in 0..@size * @width { bit_in(@bytes, k) == bit_in(old @bytes, k) }
  pack(edit @bytes, @size * @width, @width, count, number_at)
  prove every at in 0..@size { @item(at) == (old self).item(at) } by {
    prove (at + 1) * @width <= @size * @width
    same_bits_same_number(old @bytes, @bytes, at * @width, @width)
  }

  prove every at in @size..@size + count { @item(at) == number_at(at - @size) } by {
    prove at * @width == @size * @width + (at - @size) * @width
    reads_back(@bytes, at * @width, @width, number_at(at - @size))
  }

  @size += count
}

// The list gets wider if `more` is.
pub fn Packed.append(edit self, more: Packed) {
  if more.width > @width {
    var wider = new(more.width)
    wider.extend_by(@size, at => @at(at))
    self = wider
  }

  if more.width < @width { return @extend_by(more.size, at => more.at(at)) }

  // At one width, the bits can be copied seven bytes at a time.
  @bytes.grow_to(byte_count(@size + more.size, @width), 0)
  pack(edit @bytes, @size * @width, 56, (more.size * @width).ceil_div(56), at => {
    Int(more.bytes.load_le64(at * 7) & ((1 << 56) - 1))
  })

  @size += more.size
}
