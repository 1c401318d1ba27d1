// The terms in which volley.stet's helpers say that the lanes keep up with real balls.
part of volley

spec fn has(mask: u64, lane: Lane) -> Bool { (mask >> lane) & 1 == 1 }

spec fn Motions.after_pull(self, k: Lane, ground: Ground, is_sloping: Bool) -> Motion {
  if is_sloping { @get(k).pulled(ground.pull_x[k], ground.pull_y[k]) } else { @get(k) }
}

// One lane's part of the Ground.
spec data Plot { left: Int, top: Int, right: Int, bottom: Int, pull: Vec }

spec fn Ground.of(self, k: Lane) -> Plot {
  Plot {
    left: @left[k],
    top: @top[k],
    right: @right[k],
    bottom: @bottom[k],
    pull: of_raw(@pull_x[k], @pull_y[k]),
  }
}

spec fn Plot.has(self, point: Vec) -> Bool {
  @left <= point.x.raw < @right and @top <= point.y.raw < @bottom
}

// Whether the point is on the plot, and all of that is the same kind of tile, with the right pull.
spec fn Plot.suits(self, point: Vec) -> Bool {
  opaque

  @has(point)
    and @pull == motion.pull_at(point)
    and course.tile_at(point) != :wall
    and every other: Vec {
      if @has(other) { course.tile_at(other) == course.tile_at(point) }
    }
}

proof fn a_plot_has_no_walls(plot: Plot, from: Vec, to: Vec) {
  require plot.suits(from)

  claim plot.pull == motion.pull_at(from)
  claim if plot.has(to) { plot.suits(to) and course.is_clear(from, to) }
}

// All that a Volley holds for one lane. The path has a position and a velocity for each frame.
spec data Track {
  path: List<(Vec, Vec)>,
  steps: Int,
  is_holed: Bool,
  is_rolling: Bool,
  plot: Plot,
  estimate: i32,
}

spec fn Volley.track(self, k: Lane) -> Track {
  Track {
    path: @path_of(k),
    steps: @steps(k),
    is_holed: @is_holed[k],
    is_rolling: has(@rolling, k),
    plot: @ground.of(k),
    estimate: @estimates[k],
  }
}

spec fn Volley.has_frames(self, count: Int) -> Bool {
  count >= 1 and @groups[0].frames.size == count and @groups[1].frames.size == count
}

spec fn Track.then(self, next: Motion) -> Track {
  Track {
    ..self,
    path: @path + [(of_raw(next.x, next.y), of_raw(next.vx, next.vy))],
    estimate: next.estimate,
  }
}

spec fn Track.latest(self) -> Motion {
  (position, velocity) = @path.last() else (plane.still, plane.still)
  Motion {
    x: position.x.raw,
    y: position.y.raw,
    vx: velocity.x.raw,
    vy: velocity.y.raw,
    estimate: @estimate,
  }
}

// Whether this is `before` with a real ball in place of its latest frame.
spec fn Track.replaces(self, before: Track, real: Ball) -> Bool {
  before.path.size >= 1
    and @path == before.path.with_item_at(before.path.size - 1, (real.position, real.velocity))
    and if real.state is :rolling {
      @is_rolling and @latest().is_of(real) and @plot.suits(real.position)
    } else {
      not @is_rolling and @steps == @path.size - 1 and @is_holed == (real.state is :holed)
    }
}

// Whether the lane has kept up with a ball that was struck as `start`.
spec fn Track.is_right(self, start: Ball) -> Bool {
  opaque

  if not @is_rolling { return is_whole_putt(start, @path, @steps, @is_holed) }
  @path.size >= 1
    and follows(start, @path, @path.size)
    and @latest().is_of(start.after(@path.size - 1))
    and @plot.suits(start.after(@path.size - 1).position)
}

// The same but for the last step, which is only known to be right if it's sure and meets no wall.
spec fn Track.awaits_review(self, start: Ball, is_doubtful: Bool) -> Bool {
  opaque

  last = @path.size - 1
  @is_rolling
    and last >= 1
    and follows(start, @path, last)
    and start.after(last - 1).state is :rolling
    and (is_doubtful
      or not course.is_clear(@path[last - 1].0, @path[last].0)
      or @latest().is_of(start.after(last)))
}

spec fn is_start(start: Ball, sails: Degrees) -> Bool {
  start.state is :rolling and start.steps == 0 and start.sails == sails
}

spec fn Track.is_unused(self) -> Bool { not @is_rolling and @steps == 0 }

spec fn Volley.only_changed(self, before: Volley, lane: Lane) -> Bool {
  @groups[0].frames.size == before.groups[0].frames.size
    and @groups[1].frames.size == before.groups[1].frames.size
    and every k in 0..lanes { k == lane or @track(k) == before.track(k) }
}

spec fn Volley.has_struck(self, lie: Ball, putts: [Putt], count: Int) -> Bool {
  count <= putts.size and @has_frames(1) and every k in 0..lanes {
    if k < count { @track(k).is_right(lie.struck(putts[k])) } else { @track(k).is_unused() }
  }
}

// Whether each lane is unused or right, apart from those that wait for a review.
spec fn Volley.keeps_up(self, starts: [Ball], waiting: u64, doubtful: u64) -> Bool {
  @has_frames(@groups[0].frames.size) and every k in 0..lanes {
    if k >= starts.size {
      @track(k).is_unused() and not has(waiting, k)
    } else if has(waiting, k) {
      @track(k).awaits_review(starts[k], has(doubtful, k))
    } else {
      @track(k).is_right(starts[k])
    }
  }
}

proof fn coasting_keeps_up(
  track: Track,
  start: Ball,
  sails: Degrees,
  pulled: Motion,
  is_doubtful: Bool,
) {
  spec step = track.path.size
  spec pull = track.plot.pull
  spec next = pulled.coasted()

  require is_start(start, sails), track.is_right(start)
  require if track.is_rolling {
    (pulled == track.latest().pulled(pull.x.raw, pull.y.raw)
        or (pulled == track.latest() and pull == plane.still))
      and (is_doubtful
        or (step != ball.most_steps and motion.is_sure(pulled, (sails + step) % 360)))
  }

  claim if track.is_rolling { track.then(next).awaits_review(start, is_doubtful) }
  claim if not track.is_rolling or (not is_doubtful and track.plot.has(of_raw(next.x, next.y))) {
    track.then(next).is_right(start)
  }

  unfold track.is_right(start)
  if not track.is_rolling or is_doubtful { return }
  spec real = start.after(step - 1)
  a_plot_has_no_walls(track.plot, real.position, of_raw(next.x, next.y))
  if course.is_clear(real.position, of_raw(next.x, next.y)) {
    motion.steps_as_a_ball(real, track.latest(), pulled)
  }
}

proof fn rolling_has_time_left(volley: Volley, starts: [Ball], sails: Degrees) {
  require volley.rolling != 0, volley.keeps_up(starts, 0, 0)
  require every start in starts { is_start(start, sails) }

  claim volley.groups[0].frames.size <= ball.most_steps

  spec k = masks.first_set_bit(volley.rolling)
  prove k < lanes and volley.track(k).is_rolling
  unfold volley.track(k).is_right(starts[k])
}
