import io
import server/scenarios
import ./fixtures

test "climbing gives up just if finishing would take far too many calls" with scenarios {
  (limit, count) = each((100, 100), (1000, 1000), (1 << 56, 1000))
  scenarios.run(() => 0, autostart: false, () => {
    scenarios.write_file("index", fixtures.file_of("a(b(c))\n".repeat(1000)))
    :current(opened) = Index(io.open("index")) else panic("it's in the present format")
    found = opened.find(chains.parse("c"), none)
    expect climb_within(3 * count * cost_to_climb_call, opened, found, limit)?.size == count
    expect climb_within(2 * count * cost_to_climb_call, opened, found, limit) is none
  })
}
