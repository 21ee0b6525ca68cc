import tasks
import server/scenarios
import ../indexes { Index }
import ../fixtures

test "an index that's written over in the middle of a search gives no answer" with scenarios {
  scenarios.run(() => 0, autostart: false, () => {
    scenarios.write_file("index", fixtures.file_of("a(b)"))
    :current(opened) = Index(io.open("index")) else panic("it's in the present format")
    _ = tasks.sleep(1s)
    expect opened.search((edit _searcher) => io.open_to_write("index")
      .write_at(0, [0])) fails io.Error { reason: :changed, .. }
  })
}
