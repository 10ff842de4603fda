import bitset { BitSet }
import /shifting { raised }

type Number = Int where 0 <= it <= 200

test "a raised set has each number moved up, and all those below the offset" (
  numbers: List<Number>,
) {
  offset = each(0, 1, 63, 64, 65, 128)
  set = BitSet.of(numbers.map(number => Size(number)))
  expect raised(set, offset).list()
    == List<Size>.filled_by(offset, at => at) + set.list().map(number => Size(number + offset))
}
