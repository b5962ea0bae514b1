import test_tabs
import ../rules/helpers { line }

with test_tabs

test "only open moves get a marker, and only risky ones a warning" {
  piece = line(0, 0, :north, "s")[0]
  signals: List<Signal> = [:clear, :caution, :dead_end(:terrain(:wall)), :refused(:too_steep)]
  made = signals.map(signal => offer(piece, signal, false))
  expect made.map(it => it.is_open) == [true, true, false, false]
  expect made.map(it => it.is_risky) == [false, true, false, false]
}
