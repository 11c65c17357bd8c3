// This isn't in helpers.tests, since the scripts in test/ use it too.

pub fn positions(start: Int, end: Int) -> List<Int> {
  List.filled_by(end - start, at => start + at)
}
