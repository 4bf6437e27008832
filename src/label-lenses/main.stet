// The command. It reads three files, passes them to the library, and prints the report.
import cli
import io
import json
import lens_labeling {
  Batches, LensReading, Plan, ReferenceReading, from_csv, label_lenses, to_csv,
}
import system

// Gives each lens a label, a request for remeasurement or a rejection, and prints them as CSV.
data Options {
  plan: cli.File,        // the catalog, uncertainties and rules, as JSON
  references: cli.File,  // the readings of reference lenses, as CSV
  lenses: cli.File,      // every reading of the lenses, including earlier ones, as CSV
  batches: Batches?,     // report only the lenses measured in these batches, such as 7 or 5-9
}

Options is cli.Cli {
  plan as "PLAN",
  references as "REFERENCES",
  lenses as "LENSES",
  batches as "--batches FIRST[-LAST]"
}

type BadInput { message: Text }

fn load<T: Owned, E: Shown>(file: cli.File, parse: fn(Str) -> T fails E) -> T {
  text = io.read_text(file.path()) catch e { fail BadInput { message: e.unquoted() } }
  parse(text) catch e { fail BadInput { message: "{file.path()}: {e}" } }
}

fn run(options: Options) -> Text {
  plan = load(options.plan, text => json.decode_strict<Plan>(text))
  references = load(options.references, text => from_csv<ReferenceReading>(text))
  lenses = load(options.lenses, text => from_csv<LensReading>(text))
  decisions = label_lenses(plan, references, lenses, options.batches) catch e {
    fail BadInput { message: "{e}" }
  }

  to_csv(decisions)
}

// If the value of `--batches` is left out, a file is taken for it, and seems to be what's missing.
fn explained(take e: cli.Error) -> cli.Error {
  if e.reason is :too_few and Env.args().any(arg => arg.text() == "--batches") {
    return cli.invalid("label-lenses", "--batches needs a value, as well as the three files")
  }

  e
}

fn main() -> u8 {
  options = cli.read<Options>("label-lenses", reject_repeats: true) catch e {
    return cli.report(explained(e))
  }

  output = run(options) catch e {
    return io.report(2, "label-lenses: {system.unquoted_line(e.message)}")
  }

  io.write_stdout(output) catch e {
    return io.report(3, "label-lenses: the report is incomplete: {e}")
  }

  0
}
