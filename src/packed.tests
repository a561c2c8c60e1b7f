fn Packed.numbers(self) -> List<Size> { List.filled_by(@size, at => @at(at)) }

fn cut_to(width: Width, numbers: [u64]) -> List<Size> { numbers.map(n => Int(n >> (64 - width))) }

test "lists of any widths can be joined" (parts: List<(Width, List<u64>)>) {
  var joined = new(1), expected = List<Size>()
  for (width, numbers) in parts {
    joined.append(of(cut_to(width, numbers)))
    expected.append(cut_to(width, numbers))
  }

  expect joined.numbers() == expected
}

test "the largest numbers are kept at each width and each position in a word" {
  width = each(1..57)
  largest = (1 << width) - 1
  var list = new(width), expected = List<Size>()
  for count in 0..20 {
    numbers = List<Size>.filled_by(count, at => if at % 3 == 1 { 0 } else { largest })
    list.append(of(numbers))
    list.extend_by(count, at => numbers[at])
    expected.append(numbers + numbers)
  }

  expect list.width == width and list.numbers() == expected
}

test "a list that's filled in batches has every number" {
  size = each(0, 1, batch_size, 2 * batch_size + 1)
  expect filled_by(size, 19, at => at * 3).numbers() == List<Size>.filled_by(size, at => at * 3)
}

test "a list that's reset has none of its old numbers" {
  var list = of([7, 7, 7])
  list.reset(2)
  list.extend_by(2, at => at)
  expect list.numbers() == [0, 1]
}

test "a search finds the first number that's large enough" (numbers: List<u8>, wanted: u8) {
  list = of([255] + numbers.sorted().map(n => Int(n)) + [0])
  expect list.first_at_least(1, list.size - 1, wanted) == 1 + numbers.count(n => n < wanted)
  expect list.has_in_order(1, list.size - 1, wanted) == numbers.has(wanted)
}
