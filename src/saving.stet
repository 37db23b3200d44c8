// Saves a plan, in such a way that it never destroys an outline.
import io

pub type NotAPlan {}

// Prints the plan if there's no `out`.
pub fn save_plan(svg: Str, out: Path?) {
  // A save never replaces an ordinary file, unless it was just seen to be empty or to be a plan.
  claim before io.save_or_print(target, _) {
    if target is some(path) {
      is_no_file = last io.stat(path) returned found and found?.kind != :file
      is_empty = last io.File.size returned 0
      is_plan = last io.File.read_exact(_, 0, 4) returned some(first) and first == "<svg".bytes
      is_no_file or (last io.open(path) returned _ and (is_empty or is_plan))
    }
  }

  claim never uses files except [files.read, io.save_or_print]

  if out is some(path) and not may_write_to(path) { fail NotAPlan {} }
  io.save_or_print(out, add => add(svg))
}

// A device or a named pipe has nothing to lose, and reading one could block.
fn may_write_to(path: Path) -> Bool {
  if io.stat(path)?.kind != :file { return true }

  file = io.open(path)
  file.size() == 0 or (file.read_exact(0, 4) is some(first) and first == "<svg".bytes)
}
