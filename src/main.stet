// kiln FILE COMMAND
//
// This is the only module that reads or writes files.
import cli
import io
import system
import time { Date }
import ./catalog { BadShelf, Catalog }
import ./edits { Edit }
import ./file_changes { LogBlocked, PossibleShelf, cleaned, edited, with_firing }
import ./firing_log { Firing, decode_log }
import ./firing_views { NoFiring }
import ./memory { Limits, Name, Programs, SlotCount, Unfit, pack }
import ./memory_file { MemoryFile, Unreadable, decode, encode }
import ./program_views
import ./readings_csv { BadReadings, parse_readings }
import ./room
import ./shelf_record { log_may_hide_shelf }
import ./steps { Celsius, Step, begins_like_step }

// Edits the firing programs in a kiln controller's memory file, and checks its logged firings.
// A step is ramp:CELSIUS@RATE, with the rate in °C an hour, or hold:MINUTES.
data Options { file: cli.File, command: Command }

type Command =
  | new(NewOptions)  // make an empty memory file
  | list  // list the loaded programs
  | shelf  // list the shelved programs, and the slots that each needs
  | show(name: Name)  // show a program's steps, and who shares them
  | add(name: NewName, steps: Steps)  // add a program
  | draft(name: NewName, steps: Steps)  // add a program to the shelf
  | shelve(name: Name)  // move a program to the shelf, where it takes no slots
  | load(name: Name)  // move a program from the shelf into the controller
  | replace(name: Name, steps: Steps)  // replace all of a program's steps
  | remove(name: Name)  // remove a program
  | insert(name: Name, number: Int, step: Step)  // insert a step, which gets that number
  | change(name: Name, number: Int, step: Step)  // change a step
  | delete(name: Name, number: Int)  // delete a step
  | firings(MatchOptions)  // list the firings, and how they went
  | firing(number: Int, MatchOptions)  // compare a firing with its steps
  | record(name: Name, date: Date, csv: cli.File)  // log a firing, from columns minute,celsius
  | clean  // remove the damaged bytes from the log

data NewOptions {
  max_steps: SlotCount = 32,    // how many steps the controller holds
  max_celsius: Celsius = 1300,  // the highest temperature that it allows
}

data MatchOptions {
  tolerance: Celsius = 15,  // how many °C a reading may be off
}

type Steps = List<Step> where it.size > 0

Options is cli.Cli { file as "FILE", command as "COMMAND" }

// If the name is left out of `add` or `draft`, a step takes its place, and `report_usage` says so.
// Older files may have such names, so the other commands take any.
type NewName = Name where not begins_like_step(it)

fn report_usage(e: cli.Error) -> u8 {
  if not is_name_forgotten(e) { return cli.report(e) }
  cli.report(cli.invalid("kiln", "NAME: looks like a step, but the name comes first"))
}

fn is_name_forgotten(e: cli.Error) -> Bool {
  if e.command is not "add" | "draft" { return false }
  match e.reason {
    // If the word is a good Name, it was only rejected as a NewName.
    :invalid if "{e.name}" == "NAME" and e.position is some(at) => {
      word: Text = copy Str(Env.args()[at])
      Name.of(word) is not none
    }
    // The arguments are counted before they're read, so a lone step never gets to be a NewName.
    :too_few => Env.args().last() is some(word) and begins_like_step(word)
    else => false
  }
}

// A file is only written whole: as a new one, or by `update`.
claim never uses files except [files.read, io.save_new, io.update]
claim never uses io.update except [update]

fn open(path: Path) -> MemoryFile { decode(io.read(path)) }

fn create(path: Path, options: NewOptions) -> Text {
  limits = Limits { max_steps: options.max_steps, max_celsius: options.max_celsius }
  empty = pack(limits, Programs())
  io.save_new(path, encode(MemoryFile { catalog: Catalog(empty), log: [] }))
  program_views.usage(empty)
}

// The file's new contents, and what to print once they're saved.
data Update { contents: List<u8>, message: Text }

// How much of the log a command has to keep.
type Keeping = every_byte | readable_firings

// Several potters may change the file at once. `io.update` has them take turns.
fn update<E>(path: Path, keeping: Keeping, change: readonly fn([u8]) -> Update fails E) -> Text {
  var message = ""
  io.update(path, found => {
    contents = found else fail io.error(path, :missing)
    changed = change(contents)
    message = changed.message
    proved_safe_to_save(contents, changed.contents, keeping)
  })

  message
}

// Does nothing at run time, and is here for its `proved require` lines. All that `update` saves
// passes through it, so every command, even one that's added later, has to prove these rules of the
// very bytes that it saves.
fn proved_safe_to_save(_before: [u8], take after: List<u8>, _keeping: Keeping) -> List<u8> {
  // The file can be read and has the same limits, and at most one program has changed.
  proved require decode(after).catalog.memory.limits == decode(_before).catalog.memory.limits
  proved require differ_in_one_at_most(decode(_before).catalog, decode(after).catalog)

  // No new program takes a step for its name.
  proved require every name: Name {
    if decode(after).catalog.has(name) and begins_like_step(name) {
      decode(_before).catalog.has(name)
    }
  }

  // The log is kept. Or else the programs and the readable firings are, and none of the damage may
  // be a shelf.
  proved require match _keeping {
    :every_byte => decode(after).log.starts_with(decode(_before).log)
    :readable_firings => decode(after).catalog == decode(_before).catalog
      and decode_log(decode(after).log).firings == decode_log(decode(_before).log).firings
      and not log_may_hide_shelf(decode(_before).log)
  }

  after
}

spec fn differ_in_one_at_most(before: Catalog, after: Catalog) -> Bool {
  every a: Name, b: Name {
    if before.get(a) != after.get(a) and before.get(b) != after.get(b) { a == b }
  }
}

// An edit that breaks a limit, and the programs to shelve if that would make room for it.
data Refusal { reason: Unfit, to_shelve: List<Name> }

fn refusal(file: MemoryFile, typed: Name, request: Edit, take reason: Unfit) -> Refusal {
  (name, firings) = (file.catalog.spelling_of(typed), decode_log(file.log).firings)
  Refusal { reason, to_shelve: room.to_shelve(file.catalog, firings, name, request) }
}

fn save_edit(path: Path, name: Name, request: Edit) -> Text {
  proved require if request is :add(_) | :draft(_) { not begins_like_step(name) }

  update(path, :every_byte, found => {
    contents = edited(found, name, request) catch Unfit(reason) {
      fail refusal(decode(found), name, request, reason)
    }

    after = decode(contents).catalog
    message = program_views.shelf_notice(after, name) + program_views.usage(after.memory)
    Update { contents, message }
  })
}

fn record(path: Path, name: Name, date: Date, csv_path: Path) -> Text {
  readings = parse_readings(io.read_text(csv_path))
  update(path, :every_byte, found => {
    recorded = with_firing(found, date, name, readings)
    Update { contents: recorded.contents, message: "Recorded firing {recorded.number}.\n" }
  })
}

fn clean(path: Path) -> Text {
  update(path, :readable_firings, found => {
    contents = cleaned(found)
    prove not log_may_hide_shelf(decode(found).log)  // `proved_safe_to_save` needs this.
    removed = found.size - contents.size
    if removed == 0 {
      return Update { contents, message: "There's nothing to remove.\n" }
    }

    Update { contents, message: "Removed {removed.with_noun("damaged byte")} from the log.\n" }
  })
}

// What to print, and a warning if a damaged part of the file had to be left out of it.
data Output { text: Text, warning: Text? = none }

fn view_shelf(file: MemoryFile) -> Output {
  claim (result.warning is not none) == log_may_hide_shelf(file.log)

  text = program_views.shelf(file.catalog)
  if not log_may_hide_shelf(file.log) { return Output { text } }
  Output { text, warning: "skipped damaged bytes that may be a shelf, so programs may be missing" }
}

fn view_log<E>(path: Path, view: fn(Catalog, [Firing]) -> Text fails E) -> Output {
  file = open(path)
  log = decode_log(file.log)
  text = view(file.catalog, log.firings)
  if log.damaged_bytes() == 0 { return Output { text } }
  skipped = log.damaged_bytes().with_noun("damaged byte")
  Output { text, warning: "skipped {skipped} in the log, so a firing may be missing" }
}

fn run(path: Path, command: Command) -> Output {
  // A command saves at most once, so it can't stop halfway, and looking at the file never saves it.
  claim io.update.calls.size + io.save_new.calls.size <= 1
  claim if command is :list | :shelf | :show(_) | :firings(_) | :firing(_, _) {
    io.update never called and io.save_new never called
  }

  // Nothing is cleaned unasked.
  claim before update(_, keeping, _) { keeping is :every_byte or command is :clean }

  text = match command {
    :new(options) => create(path, options)
    :list => program_views.list(open(path).catalog.memory)
    :shelf => return view_shelf(open(path))
    :show(name) => program_views.show(open(path).catalog, name)
    :add(name, new_steps) => save_edit(path, name, :add(new_steps))
    :draft(name, new_steps) => save_edit(path, name, :draft(new_steps))
    :shelve(name) => save_edit(path, name, :shelve)
    :load(name) => save_edit(path, name, :load)
    :replace(name, new_steps) => save_edit(path, name, :replace(new_steps))
    :remove(name) => save_edit(path, name, :remove)
    :insert(name, number, step) => save_edit(path, name, :insert(number, step))
    :change(name, number, step) => save_edit(path, name, :change(number, step))
    :delete(name, number) => save_edit(path, name, :delete(number))
    :record(name, date, csv) => record(path, name, date, csv.path())
    :clean => clean(path)
    :firings(options) =>
      return view_log(path, (_, firings) => firing_views.list(firings, options.tolerance))
    :firing(number, options) => return view_log(path, (current, firings) => {
      firing_views.show(current, firings, number, options.tolerance)
    })
  }

  Output { text }
}

const refused: u8 = 1
const bad_input: u8 = 2
const output_lost: u8 = 3
const damage_skipped: u8 = 4

fn report_error(exit_code: u8, message: Str) -> u8 {
  io.report(exit_code, "kiln: {system.unquoted_line(message)}")
}

fn report_refusal(details: Refusal) -> u8 {
  exit_code = report_error(refused, "refused: {details.reason}")
  if not details.to_shelve.is_empty() {
    io.print_error("To make room, shelve: {details.to_shelve.join(", ")}")
  }

  exit_code
}

fn main() -> u8 {
  options = cli.read<Options>("kiln") catch e { return report_usage(e) }
  output = run(options.file.path(), options.command) catch e {
    return match e {
      edits.BadEdit(reason) => report_error(refused, "{reason}")
      NoFiring(reason) => report_error(refused, "{reason}")
      LogBlocked(reason) => report_error(refused, "refused: {reason}")
      PossibleShelf(reason) => report_error(refused, "refused: {reason}")
      Unfit(reason) => report_error(refused, "refused: {reason}")
      BadShelf(reason) => report_error(refused, "refused: {reason}")
      Refusal(details) => report_refusal(details)
      BadReadings(reason) => report_error(bad_input, "{reason}")
      Unreadable(reason) => report_error(bad_input, "{options.file.text()}: {reason}")
      io.Error(reason) => report_error(bad_input, reason.unquoted())
    }
  }

  io.with_stdout(add => add(output.text)) catch e {
    return report_error(output_lost, "the output is incomplete: {e.text()}")
  }

  if output.warning is some(warning) { return report_error(damage_skipped, warning) }
  0
}
