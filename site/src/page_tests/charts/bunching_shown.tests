import test_tabs { css }
import ../helpers/your_town { add_orders, open_with_limits }

with test_tabs

test "orders that only thin out as amounts rise aren't shown as bunching" {
  set_time_limit(120s)
  (counts, shown) = each(
    ([440, 360, 280], "No clear bunching"),
    ([360, 360, 280], "No clear bunching"),
    ([359, 360, 280], "Strong bunching"),
    ([440, 360, 181], "No clear bunching"),
    ([440, 360, 180], "Strong bunching"),
    ([12, 12, 4], "Possible bunching"),
  )
  nets = List.filled(counts[0], 850) + List.filled(counts[1], 950) + List.filled(counts[2], 1050)
  rows = List.filled_by(nets.size, at => "{at};02.03.2026;S{at};P;D;B;{nets[at]}")
  tab = open_with_limits()
  _ = add_orders(tab, rows)
  expect tab.texts(css(".histogram.head .strength")) == [shown]
}
