// These tests run the real main on a simulated machine.
import server/scenarios { run_command }

test "it shows the village" with scenarios {
  scenarios.run(main, autostart: false, () => {
    shown = run_command("").stdout
    expect shown.contains(
      "  Crane, squire   240   0    71  3      2        6    2     hates you (2), mayor\n"
    )
    expect shown.contains("  the mill    6     Agnes\n")
  })
}
