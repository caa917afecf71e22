// Reads a whole raw file into control points and setups.
import ./aliases { Alias }
import ./angles { Angle }
import ./edits { Edits, unedited }
import ./geometry { Length, Vector }
import ./instrument { Instrument }
import ./problems { Problem, Refused, refused }
import ./records { Backsight, Observation, Point, Record, Unit }
import ./rounds { Round, Sighting }

pub data Book {
  unit: Unit?,
  controls: Map<Text, Control>,
  setups: List<Setup>,
  // for each round, the circle reading that its direct sightings were turned from
  zeros: List<Angle>,
  figures: List<Figure>,
  idle: List<Idle>,
}

// A point whose position the file gives.
pub data Control { position: Vector, description: Text }

pub data Setup {
  line: Int,
  station: Text,
  backsight: Text?,
  azimuth: Angle?,
  sightings: List<Sighting> = [],
}

// An OC line's position, or a BK line's azimuth or circle reading. It's kept even if something
// better is known, so that it can be compared with the survey.
pub data Figure { line: Int, value: Stated }

pub type Stated =
  | position(point: Text, Vector)
  | azimuth(setup: Size, Angle)
  | circle(round: Size, Angle)

// A reading that the raw file alone shows to have no effect on any result.
pub data Idle { line: Int, reason: Idleness }

pub type Idleness = no_distance | no_heights | no_foresight

pub fn read(text: Str, same: [Alias] = [], edited: Edits = unedited) -> Book {
  // Every stored point is control, just where its line puts it.
  claim if succeeds {
    every index, line in text.lines() {
      if edited.record(index + 1, line) returns some(:stored_point(point)) {
        point.position is not none
          and result.controls.get(aliases.resolved(same, point.name))?.position == point.position
      }
    }
  }

  // And no point is control unless some SP or OC line gives it that position.
  claim if succeeds {
    every name, control in result.controls {
      any index, line in text.lines() {
        edited.record(index + 1, line) returns some(record)
          and record.point() is some(point)
          and aliases.resolved(same, point.name) == name
          and point.position == control.position
      }
    }
  }

  // Every line that observes something becomes a sighting.
  claim if succeeds {
    every index, line in text.lines() {
      if edited.record(index + 1, line) returns some(:observation(_)) {
        has_sighting(result.setups, index + 1)
      }
    }
  }

  // Every OC line's position, and every BK line's azimuth and circle reading, is kept as a figure.
  claim if succeeds {
    every index, line in text.lines() {
      if edited.record(index + 1, line) returns some(record) {
        has_figure(result.figures, index + 1, record)
      }
    }
  }

  var lines = parse_lines(text, edited)
  aliases.apply(same, edit lines)
  var reader = Reader { controls: stored_points(lines) }
  for at, (line, record) in lines {
    invariant every done in lines[..at] { done.1 is not :observation(_) or reader.has_seen(done.0) }
    invariant every done in lines[..at] { has_figure(reader.figures, done.0, done.1) }

    reader.add(line, record)
  }

  reader.end_round()
  Book {
    unit: reader.instrument.unit,
    controls: take reader.controls,
    setups: take reader.setups,
    zeros: take reader.zeros,
    figures: take reader.figures,
    idle: take reader.idle,
  }
}

pub spec fn has_sighting(setups: [Setup], line: Int) -> Bool {
  any setup in setups {
    any sighting in setup.sightings { sighting.line == line }
  }
}

// Whether the line's position, azimuth and circle reading are among the figures, if it has them.
spec fn has_figure(figures: [Figure], line: Int, record: Record) -> Bool {
  match record {
    :occupy(point) => point.position is not some(position) or any figure in figures {
      figure.line == line and figure.value is :position(_, kept) and kept == position
    }
    :backsight(backsight) => (backsight.azimuth is not some(azimuth) or any figure in figures {
      figure.line == line and figure.value is :azimuth(_, kept) and kept == azimuth
    })
      and (backsight.circle is not some(circle) or any figure in figures {
        figure.line == line and figure.value is :circle(_, kept) and kept == circle
      })
    :mode(_) | :stored_point(_) | :heights(_) | :observation(_) => true
  }
}

// Reports all the bad lines together, so that they can be mended in one sitting.
fn parse_lines(text: Str, edited: Edits) -> List<(Int, Record)> {
  claim if succeeds {
    every index, line in text.lines() {
      edited.record(index + 1, line) returns parsed
        and (parsed is not some(record)
          or any found in result { found.0 == index + 1 and identical(found.1, record) })
    }
  }

  claim if succeeds {
    every found in result {
      any index, line in text.lines() {
        edited.record(index + 1, line) returns some(record) and identical(found.1, record)
      }
    }
  }

  var lines = List<(Int, Record)>(), problems = List<Problem>()
  for index, line in text.lines() {
    invariant if problems.is_empty() {
      every i in 0..index {
        edited.record(i + 1, text.lines()[i]) returns parsed
          and (parsed is not some(record)
            or any found in lines { found.0 == i + 1 and identical(found.1, record) })
      }
    }

    parsed = edited.record(index + 1, line) catch e {
      problems.push(Problem { line: index + 1, message: e.message })
      continue
    }

    if parsed is some(record) { lines.push((index + 1, record)) }
  }

  if not problems.is_empty() { fail Refused { problems } }
  lines
}

// A stored point is control wherever it stands in the file.
fn stored_points(lines: [(Int, Record)]) -> Map<Text, Control> {
  claim if succeeds {
    every line in lines {
      if line.1 is :stored_point(point) {
        point.position is not none and result.get(point.name)?.position == point.position
      }
    }
  }

  claim if succeeds { are_given(result, lines) }

  var controls = Map<Text, Control>()
  for (line, record) in lines {
    :stored_point(point) = record else continue
    position = point.position else fail refused(line, "a position needs both N and E")
    control =
      controls.get_or_insert(point.name, Control { position, description: point.description })
    if control.position != position {
      fail refused(line, "point {point.name} was already stored with other coordinates")
    }
  }

  controls
}

spec fn are_given(controls: Map<Text, Control>, lines: [(Int, Record)]) -> Bool {
  every name, control in controls {
    any line in lines {
      line.1.point() is some(point) and point.name == name and point.position == control.position
    }
  }
}

type Reader {
  controls: Map<Text, Control>,
  setups: List<Setup> = [],
  zeros: List<Angle> = [],
  figures: List<Figure> = [],
  idle: List<Idle> = [],
  ranged: Set<Text> = Set(),                   // the points that a distance has been measured to
  assumed: Set<Text> = Set(),                  // the control points that an OC line gave
  azimuths: Map<(Text, Text), Angle> = Map(),  // from a station to a backsight with no position
  station: Text? = none,
  round: Round? = none,
  instrument: Instrument = Instrument(),
}

spec fn Reader.has_seen(self, line: Int) -> Bool {
  has_sighting(@setups, line)
    or (@round is some(round) and any reading in round.readings { reading.line == line })
}

fn Reader.add(edit self, line: Int, record: Record) {
  claim if succeeds and record is :observation(_) { @has_seen(line) }
  claim if succeeds {
    every seen: Int { not (old self).has_seen(seen) or @has_seen(seen) }
  }

  claim if succeeds {
    (old @figures).is_prefix_of(@figures) and has_figure(@figures, line, record)
  }

  // A BC names the round that its line begins, whose zero is the next to be kept.
  claim if succeeds and record is :backsight(Backsight { circle: some(circle), .. }) {
    @figures.last() == Figure { line, value: :circle(@zeros.size, circle) }
      and @round?.circle == circle
  }

  claim (old @zeros).is_prefix_of(@zeros)
  claim record is :occupy(_) | :backsight(_) or @zeros == old @zeros

  // A control point is never changed, and only an OC line adds one.
  claim every name: Text {
    @controls.get(name) == (old @controls).get(name)
      or (not (old @controls).has(name)
        and record is :occupy(point)
        and point.name == name
        and point.position is not none
        and @controls.get(name)?.position == point.position)
  }

  match record {
    :mode(mode) => @instrument.set_mode(line, mode)
    :stored_point(_) => {}
    :occupy(point) => @occupy(line, point)
    :backsight(backsight) => @begin_round(line, backsight)
    :heights(heights) => @instrument.set_heights(heights)
    :observation(observation) => @observe(line, observation)
  }
}

fn Reader.occupy(edit self, line: Int, point: Point) {
  @end_round()
  @station = point.name

  position = point.position else return
  @figures.push(Figure { line, value: :position(point.name, position) })

  // For a point that's already known, these may be just the collector's own coordinates.
  if @ranged.has(point.name) { return }
  first = @controls.get(point.name)?.position else {
    @controls[point.name] = Control { position, description: point.description }
    @assumed.add(point.name)
    return
  }

  if @assumed.has(point.name) and first != Vector { ..position, up: position.up else first.up } {
    fail refused(line, "point {point.name} was already occupied with other coordinates")
  }
}

fn Reader.begin_round(edit self, line: Int, backsight: Backsight) {
  @end_round()
  station = @checked_station(line, backsight.station)
  if backsight.target == station { fail refused(line, "a station can't be its own backsight") }
  @note_azimuth(line, station, backsight)

  setup = Setup { line, station, backsight: backsight.target, azimuth: backsight.azimuth }
  if not (@setups.last() is some(last) and last.is_continued_by(setup)) { @setups.push(setup) }
  @round = Round { circle: backsight.circle }
  if backsight.azimuth is some(azimuth) {
    @figures.push(Figure { line, value: :azimuth(@setups.size - 1, azimuth) })
  }

  if backsight.circle is some(circle) {
    @figures.push(Figure { line, value: :circle(@zeros.size, circle) })
  }
}

// A collector can't compute the azimuth to a point with no position, so the crew typed it. If they
// typed two, there's no telling which is right.
fn Reader.note_azimuth(edit self, line: Int, station: Text, backsight: Backsight) {
  target = backsight.target else return
  azimuth = backsight.azimuth else return
  if @controls.has(target) or @ranged.has(target) { return }
  if @azimuths.get_or_insert((station, target), azimuth) != azimuth {
    fail refused(line, "the line from {station} to {target} was already given another azimuth")
  }
}

// A crew takes another round by repeating the BK line, usually with the circle advanced.
fn Setup.is_continued_by(self, next: Setup) -> Bool {
  @station == next.station
    and @backsight == next.backsight
    and (@backsight is not none or @azimuth == next.azimuth)
}

fn Reader.checked_station(self, line: Int, named: Text?) -> Text {
  station = @station else fail refused(line, "an OC line has to come first")
  if named is some(name) and name != station {
    fail refused(line, "OP is {name}, but the instrument is on {station}")
  }

  station
}

fn Reader.observe(edit self, line: Int, observation: Observation) {
  station = @checked_station(line, observation.station)
  reading = @instrument.read(line, observation)
  edit round = @round else fail refused(line, "this setup has no BK line yet")
  if reading.target == station { fail refused(line, "a station can't sight itself") }
  if reading.purpose == :backsight and @setups[@setups.size - 1].backsight != reading.target {
    fail refused(line, "{reading.target} isn't the backsight")
  }

  if reading.distance is not none { @ranged.add(reading.target) }
  if idle_zenith(observation.range, reading.rise) is some(reason) {
    @idle.push(Idle { line, reason })
  }

  round.readings.push(reading)
}

// Returns why a line's zenith gave neither a distance nor a rise, if that's so.
fn idle_zenith(range: records.Range, rise: Length?) -> Idleness? {
  match range {
    :unmeasured(some(_)) => :no_distance
    :horizontal(_, some(_)) if rise is none => :no_heights
    :unmeasured(none) | :horizontal(_, _) | :slope(_, _) => none
  }
}

fn Reader.end_round(edit self) {
  claim @round is none and identical(@controls, old @controls) and @figures == old @figures
  claim every line: Int { not (old self).has_seen(line) or has_sighting(@setups, line) }

  // The setup gains just the round's sightings, each turned from that round's zeros.
  claim if old @round is some(ended) and (old @setups).last() is some(before) {
    @setups.last()?.sightings
      == before.sightings + ended.readings.map(each => ended.zeros().sighting(each))
  }

  claim if old @round is some(ended) {
    @zeros == old @zeros + [ended.zeros().direct]
  } else {
    @zeros == old @zeros
  }

  round = @round.take() else return
  zeros = round.zeros()
  @zeros.push(zeros.direct)
  if round.readings.all(each => each.purpose == :backsight) {
    for lone in round.readings { @idle.push(Idle { line: lone.line, reason: :no_foresight }) }
  }

  edit setup = @setups[@setups.size - 1]
  for reading in take round.readings { setup.sightings.push(zeros.sighting(reading)) }
}
