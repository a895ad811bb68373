// Compares what's made of generated rows with a plain model of the rules, which goes by the cells.
import ./log_file
import ./log_helpers { file_of }
import ./reading { Disturbance }

// These lie on each side of every threshold. The room is set to 25 °C.
table Power     | cell: Str {
  idle          | "2"
  heater        | "250"
  least_heater  | "200"
  spike         | "700"
  most_cooling  | "199.9"
  least_cooling | "25"
  most_idle     | "24.9"
  cut           | "0"
  empty         | ""
}

table Room | cell: Str {
  set      | "25"
  warmest  | "25.5"
  coldest  | "24.5"
  too_warm | "25.51"
  too_cold | "24.49"
  empty    | ""
}

table Rest   | cabinet: Str | door: Str {
  shut       | "4"          | "0"
  also_shut  | "5"          | "0"
  open       | "4"          | "1"
  no_cabinet | ""           | "0"
  no_door    | "4"          | ""
}

data Line { power: Power, room: Room, rest: Rest }

// A minute has few rows, or its powers would seldom all be the heater's.
type Minute = [Line?; 3]

fn lines_in(minute: Minute) -> List<Line> { minute.filter_map(line => line) }

fn rows_in(minutes: [Minute]) -> List<Text> {
  var rows = List<Text>()
  for at, minute in minutes {
    for it in lines_in(minute) {
      rows.push("{at},{it.power.cell},{it.rest.cabinet},{it.room.cell},{it.rest.door}")
    }
  }

  // A file needs a complete row.
  rows + ["{minutes.size},2,4,25,0"]
}

fn complete_lines(minute: Minute) -> List<Line> {
  lines_in(minute).filter(it => {
    it.power != :empty and it.room != :empty and it.rest is not :no_cabinet | :no_door
  })
}

fn powers(lines: [Line]) -> List<F64> { lines.filter_map(it => it.power.cell.to_float()) }

fn is_all_heater(minutes: [Minute], at: Int) -> Bool {
  minute = minutes.get(at) else return false
  not complete_lines(minute).is_empty() and powers(lines_in(minute)).all(watts => watts >= 200.0)
}

// What's running in the minute, and the lanes that it's in.
fn modeled(minutes: [Minute], at: Size) -> (Text, List<Text>) {
  (lines, complete) = (lines_in(minutes[at]), complete_lines(minutes[at]))
  if complete.is_empty() { return ("neither", ["no_data"]) }
  is_high = powers(lines).any(watts => watts >= 200.0)
  is_heater = is_high and [at - 1, at, at + 1].any(it => is_all_heater(minutes, it))
  tenths = (powers(complete).sum(watts => (watts * 10.0).round()) / F64(complete.size)).round()
  load = if is_heater { "heater" } else if tenths >= 250.0 { "compressor" } else { "neither" }
  lanes = [
    ("cold_room", lines.any(it => it.room == :too_cold)),
    ("door", lines.any(it => it.rest == :open)),
    ("power_cut", lines.any(it => it.power == :cut)),
    ("spike", is_high and not is_heater),
    ("warm_room", lines.any(it => it.room == :too_warm)),
  ]

  (load, lanes.filter(it => it.1).map(it => Text(it.0)))
}

fn seen_in(reading: Reading) -> (Text, List<Text>) {
  load = if reading.load() is :heater | :compressor { reading.load().name } else { "neither" }
  (load, Disturbance.all.filter(it => reading.shows(it)).map(it => Text(it.name)).sorted())
}

test "what happened in a minute goes by all of its filled cells" (minutes: List<Minute>) {
  readings = log_file.read(file_of(rows_in(minutes)), 25).readings
  for at in 0..minutes.size { expect seen_in(readings[at]) == modeled(minutes, at) }
}

test "neither repeating the rows nor downloading them changes a reading" (minutes: List<Minute>) {
  rows = rows_in(minutes)
  readings = log_file.read(file_of(rows), 25).readings
  expect log_file.read(file_of(log_helpers.repeated(rows, each(2, 3))), 25).readings == readings
  expect log_file.read(log_file.write(readings, 25), 25).readings == readings
}
