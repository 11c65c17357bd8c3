import ./letters { letters_of_both }
import ./rules { Rules }

test "an anchor that's too short to trust is dropped, even if it's exact" {
  (source, target) = letters_of_both(["abcd"], ["abc--d"], Rules {})
  expect anchors_in(source, target, Region.whole(4, 6), Search { finder: :exact, shortest: 3 })
    == [Run { source: 0, target: 0, size: 3 }]
}

test "rare anchors are kept if the others only add what's between them" {
  (opening, rule) = (List.filled_by(30, at => u32(at + 1)), List.filled(50, u32(0)))
  (source, target) = (opening + rule.repeat(6), opening + (rule + [99]).repeat(6))
  expect rare_anchors_unless_misled(source, target, 20) == rare_anchors(source, target, 20)
}
