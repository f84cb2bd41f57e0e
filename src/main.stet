// The command line. This is the only module that reads or writes anything.
import cli
import io
import system
import ./explaining
import ./family { Realm }
import ./family_file
import ./lone_shield
import ./marshalling { Width }
import ./roll
import ./tracing
import ./years { Year }

const default_width = 180

// Works out the arms of a dynasty from its family file.
data Options { command: Command }

type Command =
  | roll(file: cli.FileOrDash, RollOptions)  // draw everyone's arms, with explanations, as SVG
  // print how each quarter came down to one person
  | trace(file: cli.FileOrDash, name: Text, TraceOptions)
  // draw one person's shield alone, as SVG
  | shield(file: cli.FileOrDash, name: Text, ShieldOptions)

data RollOptions {
  out: cli.File?,  // save the roll here, in place of printing it
  // the width of a shield in pixels; a larger one has room for more quarters
  size: Width = default_width,
  year: Year?,  // show the arms as they stood in this year, and not after everything in the file
}

data TraceOptions {
  year: Year?,  // trace the arms as they stood in this year, and not after everything in the file
}

// These are a roll's options too. A field's comment is its help, so each command needs its own
// type.
data ShieldOptions {
  out: cli.File?,  // save the shield here, in place of printing it
  // the width of the shield in pixels; a larger one has room for more quarters
  size: Width = default_width,
  year: Year?,  // show the arms as they stood in this year, and not after everything in the file
}

Options is cli.Cli { command as "COMMAND" }

RollOptions is cli.Cli {
  out as "-o --out FILE", size as "--size PIXELS", year as "--year YEAR"
}

TraceOptions is cli.Cli { year as "--year YEAR" }

ShieldOptions is cli.Cli {
  out as "-o --out FILE", size as "--size PIXELS", year as "--year YEAR"
}

table Trouble  | exit_code: u8 {
  bad_family   | 1
  bad_argument | 2
  lost_output  | 3
}

data Failure { trouble: Trouble, message: Text }

fn read_contents(file: cli.FileOrDash) -> List<u8> {
  io.reader_or_stdin(file.path()).read_all() catch e {
    fail Failure { trouble: :bad_argument, message: "{e}" }
  }
}

fn read_realm(contents: [u8]) -> Realm {
  text = contents.utf8()
    else fail Failure { trouble: :bad_family, message: "the family file isn't UTF-8 text" }
  family_file.parse(text) catch e {
    fail Failure { trouble: :bad_family, message: "line {e.line}: {e.message}" }
  }
}

// The family file. It has no path if it came on standard input.
data Input { path: Path?, contents: List<u8>, realm: Realm }

fn read_input(file: cli.FileOrDash) -> Input {
  contents = read_contents(file)
  realm = read_realm(contents)
  Input { path: file.path(), contents, realm }
}

fn write_output(out: Path?, text: Str) {
  io.save_or_print(out, add => add(text)) catch e {
    fail Failure { trouble: :lost_output, message: "{e}" }
  }
}

// A pipe doesn't say which file it came from, so that file is known by its contents.
fn Input.is_at(self, output: Path) -> Bool {
  if @path is some(path) and io.is_same_file(path, output) { return true }
  stat = io.stat(output) else return false
  stat.kind is :file and 0 < stat.size == @contents.size and io.read(output) == @contents
}

fn refuse_family_file(input: Input, output: Path) {
  is_input = input.is_at(output) catch e { fail Failure { trouble: :lost_output, message: "{e}" } }
  if is_input {
    fail Failure { trouble: :bad_argument, message: "--out would replace the family file" }
  }
}

// A large picture takes long to draw, so a refusal comes first.
fn write_picture(input: Input, out: Path?, draw: fn() -> Text) {
  if out is some(output) { refuse_family_file(input, output) }
  write_output(out, draw())
}

fn find_born(realm: Realm, name: Str, year: Int) -> Size {
  at = realm.find_person(name)
    else fail Failure { trouble: :bad_argument, message: "nobody is called {name}" }
  if not realm.people[at].life.born.has_come(year) {
    fail Failure {
      trouble: :bad_argument,
      message: "{realm.people[at].name} is not yet born in {year}",
    }
  }

  at
}

fn write_roll(file: cli.FileOrDash, options: RollOptions) {
  input = read_input(file)
  year = options.year else years.afterward
  write_picture(input, options.out?.path(), () => roll.draw_roll(input.realm, options.size, year))
}

fn print_trace(file: cli.FileOrDash, name: Str, options: TraceOptions) {
  realm = read_input(file).realm
  year = options.year else years.afterward
  write_output(none, tracing.trace_person(realm, find_born(realm, name, year), year))
}

fn write_shield(file: cli.FileOrDash, name: Str, options: ShieldOptions) {
  input = read_input(file)
  year = options.year else years.afterward
  person = find_born(input.realm, name, year)
  var dropped = List<Text>()
  write_picture(input, options.out?.path(), () => {
    shield = lone_shield.draw_alone(input.realm, person, options.size, year)
    dropped = shield.dropped
    shield.svg
  })

  if not dropped.is_empty() {
    io.print_error("arms: dropped for lack of room: {explaining.listed(dropped)}")
  }
}

fn run(command: Command) {
  match command {
    :roll(file, options) => write_roll(file, options)
    :trace(file, name, options) => print_trace(file, name, options)
    :shield(file, name, options) => write_shield(file, name, options)
  }
}

fn main() -> u8 {
  options = cli.read<Options>("arms") catch e { return cli.report(e) }
  run(options.command) catch failure {
    return io.report(failure.trouble.exit_code, "arms: {system.unquoted_line(failure.message)}")
  }

  0
}
