// Reads the setup and the forecast, and prints the texts.
import cli
import io
import system
import ./clean_air
import ./district_hours { District }
import ./forecast { Forecast, Layout }
import ./period { Hour, Period }
import ./setup { Setup }
import ./writer { NoRoom }

// Writes a bulletin, a radio script and a message for each district from an hourly smog forecast.
data Options {
  setup_file: cli.File,     // the districts, bands, phrases and lengths, as JSON
  forecast_file: cli.File,  // the predictions as CSV, with a row for each hour
  from: Hour?,              // begin at this hour; rows outside the period count only toward alerts
  only: Product?,           // print just this
  skip_clean: Bool,         // leave out the messages of districts whose air is known to be clean
}

Options is cli.Cli {
  setup_file as "SETUP", forecast_file as "FORECAST", from as "--from HOUR", only as "--only"
}

table Product | title: Str {
  bulletin    | "Bulletin"
  radio       | "Radio script"
  messages    | "District messages"
}

type Failure = bad_input(Text) | no_room(NoRoom) | lost_output(Text)

fn read_file(file: cli.File) -> Text {
  io.read_text(file.path()) catch e { fail Failure.bad_input(e.unquoted()) }
}

fn run(options: Options) {
  claim if succeeds {
    any setup.parse(_) returned parsed {
      any forecast.parse(_, _, _) returned grid {
        any text: Text {
          io.printed() == text.bytes
            and is_output(text, parsed, grid, options.only, options.skip_clean)
        }
      }
    }
  }

  claim if fails Failure.bad_input(_) or fails Failure.no_room(_) { io.printed() == "".bytes }

  setup_text = read_file(options.setup_file)
  given = setup.parse(setup_text) catch e { fail Failure.bad_input("in the setup, {e}") }
  layout = Layout {
    districts: given.places.districts,
    scale: given.bands,
    missing_marks: given.missing_marks,
    hours: given.hours,
  }

  forecast_text = read_file(options.forecast_file)
  predicted = forecast.parse(forecast_text, layout, options.from) catch e {
    fail Failure.bad_input("in the forecast, {e}")
  }

  // All is written before any is printed, so that a failure can't leave half of it to be sent out.
  output = write_all(given, predicted, options.only, options.skip_clean) catch e {
    fail Failure.no_room(e)
  }

  io.write_stdout(output) catch e { fail Failure.lost_output("{e}") }
}

fn write_all(given: Setup, predicted: Forecast, only: Product?, skip_clean: Bool) -> Text {
  claim if succeeds { is_output(result, given, predicted, only, skip_clean) }

  if only is some(product) {
    text = write(given, predicted, product, skip_clean) else return ""
    return "{text}\n"
  }

  var sections =
    Product.all.map(product => section(product.title, write(given, predicted, product, skip_clean)))
  if skip_clean {
    sections.push(section("Clean air, so no message", clean_air.name_districts(given, predicted)))
  }

  // The prover needs a much longer search without this step.
  prove are_sections(sections, given, predicted, skip_clean)
  sections.filter_map(each => each).join("\n")
}

// A section with no text has no title either.
fn section(title: Str, text: Text?) -> Text? { "== {title} ==\n{try text}\n" }

// Returns none for the messages if all are left out.
fn write(given: Setup, predicted: Forecast, product: Product, skip_clean: Bool) -> Text? {
  claim if succeeds { is_product(result, given, predicted, product, skip_clean) }

  match product {
    :bulletin => writer.bulletin(given, predicted)
    :radio => writer.radio_script(given, predicted)
    :messages => {
      messages = write_messages(given, predicted, skip_clean)
      if messages.is_empty() { none } else { messages.join("\n") }
    }
  }
}

fn write_messages(given: Setup, predicted: Forecast, skip_clean: Bool) -> List<Text> {
  claim if succeeds {
    are_messages(
      result,
      given,
      predicted.period,
      addressed(given, predicted.period, predicted.districts, skip_clean),
    )
  }

  // Whatever counts as all clear, nobody is left to take smog, or an unknown hour, for clean air.
  claim if succeeds {
    every district in predicted.districts {
      every level in district.levels { level is some(band) and band <= given.worst_clean() }
        or any text in result {
          writer.keeps_promises(text, :message, given, given.message, predicted.period, [district])
        }
    }
  }

  Forecast { period: hours, districts } = predicted
  var messages = List<Text>()
  for at, district in districts {
    invariant are_messages(
      messages,
      given,
      hours,
      addressed(given, hours, districts[..at], skip_clean),
    )

    if skip_clean and clean_air.is_all_clear(given, hours, district) { continue }
    messages.push(writer.message(given, hours, district))
  }

  messages
}

// The output is the product that was asked for, or else each that has a text, under its title, and
// then any districts whose messages were left out.
spec fn is_output(
  output: [u8],
  given: Setup,
  predicted: Forecast,
  only: Product?,
  skip_clean: Bool,
) -> Bool {
  if only is some(product) {
    return any text: Text? {
      is_product(text, given, predicted, product, skip_clean)
        and if text is some(words) { output == "{words}\n".bytes } else { output.is_empty() }
    }
  }

  any sections: List<Text?> {
    output == sections.filter_map(each => each).join("\n").bytes
      and are_sections(sections, given, predicted, skip_clean)
  }
}

spec fn are_sections(
  sections: [Text?],
  given: Setup,
  predicted: Forecast,
  skip_clean: Bool,
) -> Bool {
  opaque
  sections.size == Product.all.size + Int(skip_clean)
    and every at, product in Product.all {
      any text: Text? {
        is_section(sections[at], product.title, text)
          and is_product(text, given, predicted, product, skip_clean)
      }
    }
    and if skip_clean {
      any places: Text? {
        is_section(sections[Product.all.size], "Clean air, so no message", places)
          and clean_air.names_all_clear(places, given, predicted)
      }
    }
}

spec fn is_section(printed: Text?, title: Str, text: Text?) -> Bool {
  words = text else return printed is none
  printed is some(whole) and whole == "== {title} ==\n{words}\n"
}

// Each text is word for word the writer's, and the writer knows nothing of `skip_clean`.
spec fn is_product(
  text: Text?,
  given: Setup,
  predicted: Forecast,
  product: Product,
  skip_clean: Bool,
) -> Bool {
  opaque
  Forecast { period: hours, districts } = predicted
  kept = addressed(given, hours, districts, skip_clean)
  words = text else return product is :messages and kept.is_empty()
  match product {
    :bulletin => writer.keeps_promises(words, :city, given, given.bulletin, hours, districts)
      and writer.bulletin(given, predicted) returns usual
      and words == usual
    :radio => writer.keeps_promises(words, :city, given, given.radio, hours, districts)
      and writer.radio_script(given, predicted) returns usual
      and words == usual
    :messages => any messages: List<Text> {
      words == messages.join("\n") and kept.size > 0 and are_messages(messages, given, hours, kept)
    }
  }
}

// The districts that get a message.
spec fn addressed(
  given: Setup,
  hours: Period,
  districts: [District],
  skip_clean: Bool,
) -> [District] {
  districts.filter(
    district => not (skip_clean and clean_air.is_all_clear_spec(given, hours, district))
  )
}

spec fn are_messages(messages: [Text], given: Setup, hours: Period, districts: [District]) -> Bool {
  messages.size == districts.size and every at, district in districts {
    writer.keeps_promises(messages[at], :message, given, given.message, hours, [district])
      and writer.message(given, hours, district) returns usual
      and messages[at] == usual
  }
}

fn main() -> u8 {
  options = cli.read<Options>("smog") catch e { return cli.report(e) }
  run(options) catch failure {
    return match failure {
      :no_room(reason) => report(1, reason.text())
      :bad_input(message) => report(2, message)
      :lost_output(message) => report(3, "the output is incomplete: {message}")
    }
  }

  0
}

fn report(exit_code: u8, message: Str) -> u8 {
  io.report(exit_code, "smog: {system.unquoted_line(message)}")
}
