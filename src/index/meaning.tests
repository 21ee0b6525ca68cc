// The search is proved for any sound index, so these tests check that a build writes one.
import ../model
import ../samples { catalog_of, file_of }

fn check_sound(_catalog: Catalog, _file: List<u8>) {
  tested claim Stored { catalog: _catalog, file: _file }.is_sound()
}

test "a build writes a sound index" (steps: List<model.Step>) {
  file = file_of(model.written(model.grow(steps)))
  check_sound(catalog_of(file), file)
}
