import ../tests/typos { is_slip }
import ../tests/written { printed }

expect Slip.wrong_digit.retyped(3, 1) == [0, 2]
expect Slip.swap.retyped(10, 12) == [21] and Slip.swap.retyped(10, 11).is_empty()
expect Slip.jump_swap.retyped(10, 132) == [231] and Slip.jump_swap.retyped(10, 131).is_empty()
expect Slip.twin.retyped(10, 11).has(22) and Slip.twin.retyped(10, 12).is_empty()

test "a window is retyped as each code that's one slip away, and just once" {
  (kind, radix) = (each(Slip.all), each(2, 3, 5))
  windows = List.filled_by(radix.pow(kind.span), window => window)
  for window in windows {
    expect kind.retyped(radix, window) == windows.filter(typed => {
      is_slip(kind, printed(window, radix, kind.span), printed(typed, radix, kind.span))
    })
  }
}
