// How the windows of a row differ.
import server/scenarios
import ../main { pictured_windows, with_tool }

test "equal openings get different windows, and the same command draws the same row"
    with scenarios {
  with_tool(() => {
    opening = each("240x520", "240x208", "240x120:0")
    command = "--pane 20 --bar 6" + " {opening}".repeat(8)
    row = pictured_windows(command)
    expect Set.of(row).size == 8
    expect pictured_windows(command) == row
    expect pictured_windows("{command} --seed 2") != row
    expect pictured_windows("{command} 100x300")[..8] == row
  })
}

test "a window isn't left without lights where its equals have room for them" with scenarios {
  with_tool(() => {
    (opening, pane) = each(("240x520:0", 112), ("240x160:0", 80), ("240x208", 84))
    row = pictured_windows("--pane {pane} --bar 6" + " {opening}".repeat(12))
    expect row.all(window => window.contains("url(#emerald)"))
    expect Set.of(row).size == 12
  })
}
