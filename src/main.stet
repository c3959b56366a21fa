// autosampler BATCH
import cli
import io
import system
import ./batch

// Checks a batch of vials.
data Options { batch: cli.File }

Options is cli.Cli { batch as "BATCH" }

fn complain(exit_code: u8, message: Str) -> u8 {
  io.report(exit_code, "autosampler: {system.unquoted_line(message)}")
}

fn main() -> u8 {
  options = cli.read<Options>("autosampler") catch e { return cli.report(e) }
  text = io.read_text(options.batch.path()) catch e { return complain(2, "{e}") }
  vials = batch.parse(text) catch e { return complain(2, "{options.batch}: {e.message}") }
  Console.print(vials.size.with_noun("vial", "vials"))
  0
}
