// The command line: reads a file of routes, and prints a report on them.
import cli
import io
import system
import ./filling { TooManyPoints }
import ./length { Length, Step }
import ./matching { Rules }
import ./report
import ./route { Route }
import ./route_file { InvalidLine, RouteFile }
import ./spikes { Spike }

// Finds which recorded routes are the same trip, by their discrete Fréchet distance.
// FILE has a route on each line, as in "monday: 0,0 10,0 10,5". Write - for standard input.
data Options {
  same_direction: Bool,  // don't match a trip with its reverse
  same_start: Bool,      // don't match a loop from another starting point
  close: Length?,        // make a loop of any route that ends this near its start
  spike: Length?,        // put back any lone point that strays farther than this
  step: Step?,           // add points along any leg that's longer than this
  command: Command,
}

type Command =
  | group(file: cli.FileOrDash, Group)  // sort the routes into groups
  | compare(file: cli.FileOrDash, first: Text, second: Text, Compare)  // measure two named routes

data Group {
  within: Length,  // how far a route may be from its group's representative
  pairs: Bool,     // print each route's pairing with its representative
}

data Compare {
  within: Length?,  // also say whether they're the same trip
}

Options is cli.Cli {
  close as "--close DISTANCE"
  spike as "--spike DISTANCE"
  step as "--step DISTANCE"
  command as "COMMAND"
}

Group is cli.Cli { within as "-w --within DISTANCE", pairs as "-p --pairs" }
Compare is cli.Cli { within as "-w --within DISTANCE" }

type UnknownRoute { name: Text }

fn read_routes(file: cli.FileOrDash, close: Length?) -> List<Route> {
  var parsed = RouteFile()
  io.reader_or_stdin(file.path()).each_line(text => parsed.add_lines(text))
  var routes = parsed.routes
  if close is some(distance) {
    for edit route in routes { route.close(distance.limit()) }
  }

  routes
}

fn named(routes: [Route], name: Str) -> read Route {
  routes.first_where(route => route.name == name) else fail UnknownRoute { name }
}

// Leaves just these routes, in the file's order, or fails if one isn't there.
fn keep_named(edit routes: List<Route>, names: [Text]) {
  for name in names { _ = named(routes, name) }
  routes.retain(route => names.has(route.name))
}

// Moves the spikes of the routes that are to be measured, and then fills in their legs.
fn prepare(edit routes: [Route], options: Options) -> List<Spike> {
  moved = if options.spike is some(distance) {
    spikes.correct(edit routes, distance.limit())
  } else {
    []
  }

  if options.step is some(step) { filling.fill(edit routes, step) }
  moved
}

fn run(options: Options) -> Text {
  rules = Rules { may_reverse: not options.same_direction, may_move_start: not options.same_start }
  match options.command {
    :group(file, group) => {
      settings = report.Settings { rules, tolerance: group.within, shows_pairs: group.pairs }
      var routes = read_routes(file, options.close)
      moved = prepare(edit routes, options)
      report.on_groups(routes, settings) + report.on_spikes(moved)
    }
    :compare(file, first, second, compare) => {
      var routes = read_routes(file, options.close)
      keep_named(edit routes, [first, second])
      moved = prepare(edit routes, options)
      report.on_two(named(routes, first), named(routes, second), rules, compare.within)
        + report.on_spikes(moved)
    }
  }
}

// Prints the message on standard error, with any control characters escaped, and returns the code.
fn report_error(exit_code: u8, message: Str) -> u8 {
  io.report(exit_code, "routes: {system.unquoted_line(message)}")
}

fn main() -> u8 {
  options = cli.read<Options>("routes") catch e { return cli.report(e) }
  output = run(options) catch e {
    return match e {
      InvalidLine(line) => report_error(1, line.message())
      UnknownRoute(unknown) => report_error(2, "no route is named \"{unknown.name}\"")
      TooManyPoints(route) => report_error(2, route.message())
      io.Error(reason) => report_error(2, "{reason}")
    }
  }

  io.with_stdout(add => add(output)) catch e {
    return report_error(3, "the output is incomplete: {e}")
  }

  0
}
