import cli
import io
import printf
import ./crew_copy { CrewCopy }
import ./folder { Candidate, Trouble }
import ./page
import ./problems
import ./site { Site }

// All that's ever written is a site's own handbook, under an --out that's apart from the master.
claim never uses files except [files.read, save]

claim before save(out, site, crew_copy) {
  any folder.read_copy(root, _, read_for) returned made {
    read_for == site and identical(made, crew_copy) and require_apart(root, out) returned _
  }
}

// Each of the supervisor's files is a master or a region's file, or has one beside it.
claim before save(out, site, _) {
  if site.building is not none {
    io.exists(master_in(destination(out, site))) returned false
      and io.exists(region_in(destination(out, site))) returned false
  }
}

claim before folder.read_copy(root, paragraphs, _) {
  any folder.read_master(from) returned master { from == root and master.paragraphs == paragraphs }
}

// No handbook is made until its files have been found to be in place.
claim before folder.read_copy(root, _, site) {
  any folder.admit(within, _, _) returned admitted { within == root and admitted == site }
}

// Makes each crew's handbook from a master handbook and local amendments.
data Options { command: Command }

type Command =
  | print(folder: cli.File, building: Text?)  // print a building's handbook, or else the master
  | check(folder: cli.File)  // list the problems in every building's handbook
  | write(folder: cli.File, Destination)  // save every building's handbook, and list the problems

data Destination {
  out: cli.File,  // the folder to save the handbooks in
}

Options is cli.Cli { command as "COMMAND" }
Destination is cli.Cli { out as "--out OUT" }

// How a run went, from best to worst.
table Outcome | exit_code: u8 {
  clean       | 0
  problems    | 1  // the handbooks were made, but something was listed
  trouble     | 2  // a handbook couldn't be made
}

// File names may hold anything, so they're made safe for a terminal.
fn say(message: Str) { Console.print(printf.replace_control_chars(message)) }
fn complain(message: Str) { io.print_error(printf.replace_control_chars(message)) }

fn find_building(root: Path, name: Str) -> Candidate {
  candidates = folder.candidates(root)
  if candidates.first_where(candidate => candidate.is_called(name)) is some(found) { return found }
  known = candidates.filter_map(candidate => candidate.building_file()).join(", ")
  fail Trouble { message: "there's no building called {name}. The folder has [{known}]" }
}

fn print(root: Path, building: Text?) -> Outcome {
  claim if succeeds {
    any folder.read_copy(_, _, site) returned crew_copy {
      io.printed() == page.lay_out(site, crew_copy)
        and complain.calls.size == crew_copy.unapplied.size + crew_copy.broken.size
        and (result == :clean) == (complain.calls.size == 0)
    }
  }

  master = folder.read_master(root)
  candidate = if building is some(name) {
    find_building(root, name)
  } else {
    Candidate.site(Site {})
  }

  site = folder.admit(root, candidate, master.clash)
  crew_copy = folder.read_copy(root, master.paragraphs, site)
  io.write_stdout(page.lay_out(site, crew_copy))
  listed = problems.list(site, crew_copy)
  for problem in listed { complain(problem) }
  if listed.is_empty() { :clean } else { :problems }
}

// Passes each site's handbook to `deliver`, and each problem to `list`. A problem that several
// sites share is listed once. Trouble at one site doesn't hold up the others.
fn for_each_site(
  root: Path,
  list: fn(Str),
  deliver: fn(Site, CrewCopy) fails io.Error | Trouble,
) -> Outcome {
  master = folder.read_master(root)
  var candidates = folder.candidates(root)
  if candidates.is_empty() { candidates.push(:site(Site {})) }  // The master is still checked.

  var seen = Set<Text>(), skipped = List<Text>()
  for candidate in candidates {
    messages = {
      site = folder.admit(root, candidate, master.clash)
      crew_copy = folder.read_copy(root, master.paragraphs, site)
      deliver(site, crew_copy)
      problems.list(site, crew_copy)
    } catch e {
      skipped.push(candidate.name())
      List.filled(1, match e {
        Trouble(trouble) => trouble.message
        io.Error(error) => error.unquoted()
      })
    }

    for message in messages {
      if seen.add(message) { list(message) }
    }
  }

  if not skipped.is_empty() {
    fail Trouble { message: "no new handbook for {skipped.join(", ")}" }
  }

  if seen.is_empty() { :clean } else { :problems }
}

fn check_all(root: Path) -> Outcome {
  for_each_site(root, problem => say(problem), (_, _) => {})
}

fn master_in(place: Path) -> Path { "{place}/{site.master_file}" }
fn region_in(place: Path) -> Path { "{place}/{site.region_file}" }

const not_apart = "--out has to be a folder that's apart from any master and amendments"

// A handbook is saved under its building's own file name, so it mustn't land among such files, even
// those of another master.
fn require_no_sources(place: Path) {
  claim if succeeds {
    io.exists(master_in(place)) returned false and io.exists(region_in(place)) returned false
  }

  if io.exists(master_in(place)) or io.exists(region_in(place)) {
    fail Trouble { message: not_apart }
  }
}

fn require_apart(root: Path, out: Path) {
  claim if succeeds {
    io.is_within(out, root) returned false and io.is_within(root, out) returned false
  }

  if io.is_within(out, root) or io.is_within(root, out) { fail Trouble { message: not_apart } }
  require_no_sources(out)
}

// The folder that a site's handbook is saved in.
fn destination(out: Path, site: Site) -> Path {
  if site.region is some(region) { "{out}/{region}" } else { out }
}

fn save(out: Path, site: Site, crew_copy: CrewCopy) {
  claim never uses files except [io.make_folders, io.save]
  claim before io.save(path, contents, _) {
    site.file(:building) is some(file)
      and path == out.inside(file)
      and contents == page.lay_out(site, crew_copy)
  }

  file = site.file(:building) else return
  io.make_folders(destination(out, site))
  io.save(out.inside(file) else fail io.error(out, :invalid), page.lay_out(site, crew_copy))
  say("saved {file}")
}

fn write_all(root: Path, out: Path) -> Outcome {
  require_apart(root, out)
  for_each_site(
    root,
    problem => complain(problem),
    (site, crew_copy) => {
      if site.building is not none { require_no_sources(destination(out, site)) }
      save(out, site, crew_copy)
    },
  )
}

fn run(command: Command) -> Outcome {
  match command {
    :print(root, building) => print(root.path(), building)
    :check(root) => check_all(root.path())
    :write(root, destination) => write_all(root.path(), destination.out.path())
  }
}

fn main() -> u8 {
  options = cli.read<Options>("site-instructions") catch e { return cli.report(e) }
  outcome = run(options.command) catch e {
    match e {
      Trouble(trouble) => complain(trouble.message)
      io.Error(error) => complain(error.unquoted())
    }

    Outcome.trouble
  }

  outcome.exit_code
}
