// A slow, plain version of the merge, which tries every millisecond and calls none of the real
// code. Its rigs are tiny, so that gaps, resets, ties and trips are common.

pub type Pause = Int where 1 <= it <= 4
pub type Restart = Int where 0 <= it <= 9  // the counter's first count after a reset
pub type Move = drill(Pause) | stay | shake | pull_out | run_in
pub type Pump = pump(Pause) | race(Pause) | stop | stall(Pause)

pub type Step =
  | bit(Pause, Move)
  | pumps(Pause, Pump)
  | both(Pause, Move, Pump)
  | steady(Pause)
  | reset(Pause, Restart)
  | new_sea(Sea, Pause, Move)  // The server is restarted with that tolerance before the bit moves.

pub const max_gap_ms = 3

// The bit starts at 900 mm, so it may have to run in before it drills.
table Hole      | depth: Int {
  none_given    | 0
  above_the_bit | 800
  at_the_bit    | 970
  just_below    | 1_100
  far_below     | 2_500
}

table Lag   | least_strokes: Int {
  usual     | 3
  from_zero | 0
}

// In strokes a minute, with 0 for none. The server is restarted with the later limit after 12 ms.
// A race of 12 strokes just keeps to 30,000 if it takes 4 ms, and to 60,000 if it takes 2 ms.
table PumpLimit | early: Int | later: Int {
  none_given    | 0          | 0
  fixed         | 30_000     | 30_000
  lifted        | 29_999     | 0
  imposed       | 0          | 60_000
}

pub table Sea | tolerance: Int {
  usual       | 100
  flat        | 0
  calm        | 30
  rough       | 200
  wild        | 2_000
}

pub data Well { hole: Hole, lag: Lag, pump_limit: PumpLimit, sea: Sea }

// The limit that was in force when the stroke frame for `time` arrived.
pub fn Well.pump_rate(self, time: Int) -> Int? {
  rate = if time < 12 { @pump_limit.early } else { @pump_limit.later }
  if rate == 0 { none } else { rate }
}

pub fn Well.initial_depth(self) -> Int { @hole.depth }

// The lag is flat from 1 m to 2 m, and then grows by a stroke for each metre, up to 5 m.
pub fn Well.lag_rows(self) -> Text {
  least = @lag.least_strokes
  "1,{least}\n2,{least}\n5,{least + 3}"
}

fn Well.lag_in_thousandths(self, depth: Int) -> Int {
  1_000 * @lag.least_strokes + depth.clamp(2_000, 5_000) - 2_000
}

// A restart with another tolerance, and how many frames of each kind had been saved by then.
pub data SeaChange { sea: Sea, bits: Int, counts: Int }

// Each frame is a time and a value.
pub data Rig {
  well: Well,
  bits: List<(Int, Int)> = [],
  counts: List<(Int, Int)> = [],
  changes: List<SeaChange> = [],
}

pub fn Rig.apply(edit self, step: Step) {
  match step {
    :bit(pause, move) => @move(pause, move)
    :pumps(pause, pump) => @pump(pause, pump)
    :both(pause, move, pump) => {
      @move(pause, move)
      @pump(pause, pump)
    }
    :steady(frames) => for _ in 0..frames {
      @move(2, :drill(1))
      @pump(2, :pump(1))
    }
    :reset(pause, count) => @counts.push(((@counts.last() else (-1, 0)).0 + pause, count))
    :new_sea(sea, pause, move) => {
      @changes.push(SeaChange { sea, bits: @bits.size, counts: @counts.size })
      @move(pause, move)
    }
  }
}

fn Rig.move(edit self, pause: Int, move: Move) {
  (time, bit) = @bits.last() else (-1, 900)
  @bits.push(
    (
      time + pause,
      match move {
        :drill(amount) => bit + 70 * amount
        :stay => bit
        :shake => max(bit - 100, 0)
        :pull_out => bit / 2
        :run_in => @hole_at(time)
      },
    )
  )
}

fn Rig.pump(edit self, pause: Int, pump: Pump) {
  (time, count) = @counts.last() else (-1, 5)
  @counts.push(match pump {
    :pump(strokes) => (time + pause, count + strokes)
    :race(strokes) => (time + pause, count + 3 * strokes)
    :stop => (time + pause, count)
    :stall(longer) => (time + pause + longer, count)
  })
}

// Keeps the count as it is for `ms` after the last stroke frame, and returns that frame's time.
pub fn Rig.stop_pumps(edit self, ms: Int) -> Int {
  (time, count) = @counts.last() else (0, 5)
  @counts.push((time + ms, count))
  time
}

pub fn Rig.end(self) -> Int { (@bits + @counts).map(frame => frame.0).max() else 0 }

fn neighbours(frames: [(Int, Int)], time: Int) -> ((Int, Int), (Int, Int))? {
  (try frames.last_where(it => it.0 <= time), try frames.first_where(it => it.0 >= time))
}

fn value_at(frames: [(Int, Int)], time: Int, scale: Int) -> Int? {
  ((t0, v0), (t1, v1)) = try neighbours(frames, time)
  if t0 == t1 { return v0 * scale }
  (v0 * (t1 - time) + v1 * (time - t0)) * scale / (t1 - t0)
}

fn Rig.hole_at(self, time: Int) -> Int {
  deepest = @bits.filter(it => it.0 <= time).map(it => it.1).max() else 0
  max(max(@well.initial_depth(), deepest), value_at(@bits, time, 1) else 0)
}

// The last that was given before any sensor reached `time`.
fn Rig.tolerance_at(self, time: Int) -> Int {
  var sea = @well.sea
  for change in @changes {
    saved = @bits[..change.bits] + @counts[..change.counts]
    if saved.all(it => it.0 < time) { sea = change.sea }
  }

  sea.tolerance
}

fn Rig.is_count_known(self, time: Int) -> Bool {
  neighbours(@counts, time) is some(((t0, v0), (t1, v1))) and (t1 - t0 <= max_gap_ms or v0 == v1)
}

fn Rig.is_reset_between(self, start: Int, end: Int) -> Bool {
  for i in 1..@counts.size {
    (earlier, later) = (@counts[i - 1], @counts[i])
    is_too_fast = @well.pump_rate(later.0) is some(rate)
      and later.1 > earlier.1 + rate * (later.0 - earlier.0) / 60_000 + 10
    if (later.1 < earlier.1 or is_too_fast) and later.0 > start and earlier.0 < end { return true }
  }

  false
}

// How many more thousandths of a stroke the rock that was cut at `cut` still needs at `now`.
fn Rig.still_to_rise(self, cut: Int, now: Int) -> Int? {
  if value_at(@bits, cut, 1) is none or @is_reset_between(cut, now) { return none }
  pumped = (try value_at(@counts, now, 1_000)) - (try value_at(@counts, cut, 1_000))
  @well.lag_in_thousandths(@hole_at(cut)) - pumped
}

fn Rig.is_depth_known(self, time: Int) -> Bool {
  neighbours(@bits, time) is some(((before, _), (after, _))) and after - before <= max_gap_ms
}

// A reason is spelled as it is in a listing.
pub type Outcome = logged(cut: Int, depth: Int) | unassigned(reason: Text)

// What becomes of a reading that's taken at `now`.
pub fn Rig.outcome(self, now: Int) -> Outcome {
  if @counts.all(it => it.0 < now) { return :unassigned("awaiting_strokes") }
  if @counts.all(it => it.0 > now) { return :unassigned("before_history") }
  if @is_reset_between(now, now) { return :unassigned("counter_reset") }
  if not @is_count_known(now) { return :unassigned("stroke_gap") }
  if @bits.first() is some((began, _)) and began > now { return :unassigned("before_history") }

  var known = List<(Int, Int)>()
  for cut in 0..=min(now, @bits.last()?.0 else -1) {
    if @still_to_rise(cut, now) is some(left) { known.push((cut, left)) }
  }

  // The history has to show some rock that has surfaced.
  (oldest, _) = known.first() else return :unassigned("awaiting_depth")
  (last_surfaced, _) = known.last_where(it => it.1 <= 0) else {
    goes_back_further = @bits[0].0 < oldest and @counts[0].0 < oldest
    return :unassigned(if goes_back_further { "counter_reset" } else { "before_history" })
  }

  // Until it shows some that hasn't, or reaches the reading, there may be more.
  if known.all(it => it.1 <= 0 and it.0 < now) { return :unassigned("awaiting_depth") }

  (cut, _) = known.first_where(it => it.1 >= 0) else panic("no lag is negative")
  depth = @hole_at(cut)
  bit = value_at(@bits, cut, 1) else panic("the depth frames cover every known cut")
  if not @is_count_known(cut) { return :unassigned("stroke_gap") }
  if not @is_depth_known(cut) { return :unassigned("depth_gap") }
  if depth - bit > @tolerance_at(cut) { return :unassigned("off_bottom") }
  if depth < 1_000 or depth > 5_000 { return :unassigned("outside_table") }

  // Everything up to `last_surfaced` came up together. In a gap, the hole may have had any depth
  // between those at its ends.
  moment = max(cut, last_surfaced)
  ((before, _), (after, _)) = neighbours(@bits, moment) else panic("the depth frames cover it")
  (least, most) = if @is_depth_known(moment) { (moment, moment) } else { (before, after) }
  if @hole_at(least) - depth > 100 { return :unassigned("ambiguous") }
  for deeper in depth + 101..=@hole_at(most) {
    if @well.lag_in_thousandths(deeper) == @well.lag_in_thousandths(depth) {
      return :unassigned("depth_gap")
    }
  }

  :logged(cut, depth)
}

// ## Intervals

pub fn Rig.millimetres_drilled(self, top: Int, bottom: Int) -> Int {
  if @bits.is_empty() { return 0 }
  var count = 0
  for depth in @hole_at(@bits[0].0)..@hole_at(@bits[@bits.size - 1].0) {
    if top <= depth < bottom { count += 1 }
  }

  count
}

pub fn Rig.ms_drilling(self, top: Int, bottom: Int) -> Int? {
  if @bits.is_empty() { return 0 }
  var count = 0
  for time in @bits[0].0..@bits[@bits.size - 1].0 {
    hole = @hole_at(time)
    if hole < top or hole >= bottom { continue }
    if not @is_depth_known(time) { return none }
    if value_at(@bits, time, 1) is some(bit) and hole - bit <= @tolerance_at(time) { count += 1 }
  }

  count
}

pub table Value | sent: Str    | millionths: Int? {
  whole         | "07"         | 7_000_000
  tiny          | "0.0000005"  | 1
  negative      | "-2.50"      | -2_500_000
  nearly_zero   | "-0.0000004" | 0
  shale         | "shale"      | none
  sand          | "Sand"       | none
  exponent      | "1e3"        | none
}

fn number_text(millionths: Int) -> Text {
  var text = "{millionths.abs() / 1_000_000}.{(millionths.abs() % 1_000_000).zero_pad(6)}"
  while text.ends_with("0") { _ = text.pop() }
  "{if millionths < 0 { "-" } else { "" }}{text.trim_suffix(".")}"
}

// The rows for the readings that count in one interval. Each is a channel and a value.
pub fn summary_rows(prefix: Str, readings: [(Str, Value)]) -> List<Text> {
  var rows = List<Text>()
  for channel in Set.of(readings.map(it => copy it.0)).keys().sorted() {
    values = readings.filter(it => it.0 == channel).map(it => it.1)
    numbers = values.filter_map(it => it.millionths).sorted()
    if not numbers.is_empty() {
      (count, total) = (numbers.size, numbers.sum())
      mean = total.sign() * ((2 * total.abs() + count) / (2 * count))
      figures = [numbers[0], mean, numbers[count - 1]].map(number_text)
      rows.push("{prefix} NUMBERS {channel} {count} {figures.join(" ")}")
    }

    words = Value.all.filter(it => it.millionths is none).sorted_by(it => it.sent)
    for count in reverse 1..=values.size {
      for word in words {
        if values.count(it => it == word) == count {
          rows.push("{prefix} WORD {channel} {count} {word.sent}")
        }
      }
    }
  }

  rows
}

pub data Reading { time: Int, channel: Text, value: Value }
pub data Entry { reading: Reading, cut: Int, depth: Int }

pub fn Rig.log_of(self, readings: [Reading]) -> List<Entry> {
  readings.filter_map(reading => {
    :logged(cut, depth) = @outcome(reading.time) else return none
    Entry { reading, cut, depth }
  })
}

fn is_repeat(entry: Entry, log: [Entry]) -> Bool {
  log.any(
    it => it.cut == entry.cut
      and it.reading.channel == entry.reading.channel
      and entry.reading.time - it.reading.time > 10_000
  )
}

fn three_places(thousandths: Int) -> Text {
  "{thousandths / 1_000}.{(thousandths % 1_000).zero_pad(3)}"
}

pub fn Rig.interval_rows(self, log: [Entry], from: Int, to: Int, step: Int) -> List<Text> {
  var rows = List<Text>(), top = from
  while top < to {
    bottom = min(top + step, to)
    prefix = "{three_places(top)} {three_places(bottom)}"
    drilled = @millimetres_drilled(top, bottom)
    speed = match @ms_drilling(top, bottom) {
      none => "- -"
      some(ms) if ms == 0 or drilled == 0 => "{ms} -"
      some(ms) => "{ms} {three_places((36_000_000 * drilled / ms + 5) / 10)}"
    }

    state = if log.any(it => it.depth >= bottom) { "done" } else { "open" }
    rows.push("{prefix} DRILLED {three_places(drilled)} {speed} {state}")
    counted = log.filter(it => top <= it.depth < bottom and not is_repeat(it, log))
    rows += summary_rows(prefix, counted.map(it => (it.reading.channel[..], it.reading.value)))
    top = bottom
  }

  rows
}
