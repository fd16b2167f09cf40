// A slow, plain version of the merge, which tries every millisecond and calls none of the real
// code. Its rigs are tiny, so that gaps, resets, ties and trips are common.

pub type Pause = Int where 1 <= it <= 4
pub type Move = drill(Pause) | stay | shake | pull_out | run_in
pub type Pump = pump(Pause) | race(Pause) | stop | stall(Pause)

pub type Step =
  | bit(Pause, Move)
  | pumps(Pause, Pump)
  | both(Pause, Move, Pump)
  | steady(Pause)
  | reset(Pause)

pub const max_gap_ms = 3

// The lag is flat from 1 m to 2 m, and then grows by a stroke for each metre, up to 5 m.
pub const lag_rows = "1,3\n2,3\n5,6"

fn lag_in_thousandths(depth: Int) -> Int { 1_000 + depth.clamp(2_000, 5_000) }

// Each frame is a time and a value.
pub data Rig { bits: List<(Int, Int)> = [], counts: List<(Int, Int)> = [] }

pub fn Rig.apply(edit self, step: Step) {
  match step {
    :bit(pause, move) => @move(pause, move)
    :pumps(pause, pump) => @pump(pause, pump)
    :both(pause, move, pump) => {
      @move(pause, move)
      @pump(pause, pump)
    }
    :steady(frames) => for _ in 0..frames {
      @move(2, :drill(1))
      @pump(2, :pump(1))
    }
    :reset(pause) => @counts.push(((@counts.last() else (0, 0)).0 + pause, 0))
  }
}

fn Rig.move(edit self, pause: Int, move: Move) {
  (time, bit) = @bits.last() else (0, 900)
  @bits.push(
    (
      time + pause,
      match move {
        :drill(amount) => bit + 70 * amount
        :stay => bit
        :shake => max(bit - 100, 0)
        :pull_out => bit / 2
        :run_in => @hole_at(time)
      },
    )
  )
}

fn Rig.pump(edit self, pause: Int, pump: Pump) {
  (time, count) = @counts.last() else (0, 5)
  @counts.push(match pump {
    :pump(strokes) => (time + pause, count + strokes)
    :race(strokes) => (time + pause, count + 3 * strokes)
    :stop => (time + pause, count)
    :stall(longer) => (time + pause + longer, count)
  })
}

pub fn Rig.end(self) -> Int { (@bits + @counts).map(frame => frame.0).max() else 0 }

fn neighbours(frames: [(Int, Int)], time: Int) -> ((Int, Int), (Int, Int))? {
  (try frames.last_where(it => it.0 <= time), try frames.first_where(it => it.0 >= time))
}

fn value_at(frames: [(Int, Int)], time: Int, scale: Int) -> Int? {
  ((t0, v0), (t1, v1)) = try neighbours(frames, time)
  if t0 == t1 { return v0 * scale }
  (v0 * (t1 - time) + v1 * (time - t0)) * scale / (t1 - t0)
}

fn Rig.hole_at(self, time: Int) -> Int {
  deepest = @bits.filter(it => it.0 <= time).map(it => it.1).max() else 0
  max(deepest, value_at(@bits, time, 1) else 0)
}

fn Rig.is_count_known(self, time: Int) -> Bool {
  neighbours(@counts, time) is some(((t0, v0), (t1, v1))) and (t1 - t0 <= max_gap_ms or v0 == v1)
}

fn Rig.is_reset_between(self, start: Int, end: Int) -> Bool {
  for i in 1..@counts.size {
    (earlier, later) = (@counts[i - 1], @counts[i])
    if later.1 < earlier.1 and later.0 > start and earlier.0 < end { return true }
  }

  false
}

// How many more thousandths of a stroke the rock that was cut at `cut` still needs at `now`.
fn Rig.still_to_rise(self, cut: Int, now: Int) -> Int? {
  if value_at(@bits, cut, 1) is none or @is_reset_between(cut, now) { return none }
  pumped = (try value_at(@counts, now, 1_000)) - (try value_at(@counts, cut, 1_000))
  lag_in_thousandths(@hole_at(cut)) - pumped
}

// The time and depth of the cut that surfaces at `now`.
pub fn Rig.cut_for(self, now: Int) -> (Int, Int)? {
  var known = List<(Int, Int)>()
  for cut in 0..=now {
    if @still_to_rise(cut, now) is some(left) { known.push((cut, left)) }
  }

  // The history has to show some rock that has surfaced, and some that hasn't yet.
  (last_surfaced, _) = try known.last_where(it => it.1 <= 0)
  if not known.any(it => it.1 > 0) { return none }

  (cut, _) = try known.first_where(it => it.1 >= 0)
  depth = @hole_at(cut)
  ((before, _), (after, _)) = try neighbours(@bits, cut)
  is_established = @is_count_known(now)
    and @is_count_known(cut)
    and after - before <= max_gap_ms
    and 1_000 <= depth <= 5_000
    and @hole_at(last_surfaced) - depth <= 100
  was_drilling = depth - (try value_at(@bits, cut, 1)) <= 100
  if is_established and was_drilling { (cut, depth) } else { none }
}
