// Remembers the states that a meter has gone on from in vain, so that it tries each only once.
//
// A line can have a vast number of readings, but they keep meeting in the same few states. Going on
// from one again would only repeat what came of it the first time. So passing over it changes no
// fit, no farthest point and no partial reading.

import ./steering { Context }

// All that decides how the machine goes on from a choice. The syllables so far don't, and nor do
// the variables that don't steer.
pub data State { pc: u32, branch: u16, position: Size, context: Context }

// Looking a state up and keeping it take about as long as this many instructions.
pub fn State.steps(self) -> Size { 12 + @context.values.size / 4 }

// A state that has had no result yet. The machine makes an extra choice there, which is only
// resumed once all that follows has failed. `marker` is its position among the choices.
type Watch { state: State, marker: Size, syllable_count: Size }

// Whether the machine has to go on from a state, or already knows that it would fail.
pub type Way = open | dead_end

// Most meters finish, or have their next result, in fewer setbacks than this.
const usual_patience = 128

// Readings may never meet. So once this many steps have gone by with no dead end met again,
// watching pauses.
const most_wasted_steps = 20_000

// A pause is counted in setbacks. Each takes a step or more, so with this many for each step that
// was wasted, at most half of the steps are.
const setbacks_paused_per_step = 1

// Once the dead ends have taken this many steps they're forgotten, which bounds their memory.
const most_kept_steps = 2_000_000

pub type DeadEnds {
  // States are only watched once the setbacks in a row have come to `patience`, and to `pause_end`.
  setbacks: Int = 0,
  patience: Int,
  pause_end: Int = 0,
  wasted_steps: Size = 0,
  // These are in the order of their markers.
  watches: List<Watch> = [],
  known: Set<State> = Set(),
  kept_steps: Size = 0,
}

pub fn DeadEnds.new(patience: Int = usual_patience) -> DeadEnds { DeadEnds { patience } }

pub inline fn DeadEnds.restart(edit self) {
  @setbacks = 0
  @pause_end = 0
  @wasted_steps = 0
  @watches.clear()
  if @kept_steps > 0 { @forget() }
}

fn DeadEnds.forget(edit self) {
  @known = Set()
  @kept_steps = 0
}

// Counts a time that the machine goes back over its tracks, or finds that it will have to.
pub inline fn DeadEnds.note_setback(edit self) { @setbacks += 1 }

pub inline fn DeadEnds.is_watching(self) -> Bool {
  @setbacks >= @patience and @setbacks >= @pause_end
}

pub fn DeadEnds.pause(edit self) {
  @pause_end = @setbacks + setbacks_paused_per_step * max(@wasted_steps, most_wasted_steps)
  @wasted_steps = 0
}

// Whether the latest watch began after just this many syllables.
pub fn DeadEnds.has_watch_after(self, syllable_count: Size) -> Bool {
  @watches.last()?.syllable_count == syllable_count
}

// Starts to watch a state, unless it's known to be a dead end.
pub fn DeadEnds.watch(edit self, take state: State, marker: Size, syllable_count: Size) -> Way {
  if @known.has(state) {
    @wasted_steps = 0
    return :dead_end
  }

  @wasted_steps += state.steps()
  if @wasted_steps > most_wasted_steps { @pause() }
  @watches.push(Watch { state, marker, syllable_count })
  :open
}

// Called when a marker has been resumed. If its state is still watched, that's a dead end.
pub fn DeadEnds.note_failure(edit self, marker: Size) {
  if @watches.last()?.marker != marker { return }

  watch = @watches.pop() else panic("there's a last one")
  if @kept_steps > most_kept_steps { @forget() }
  @kept_steps += watch.state.steps()
  @known.put(take watch.state)
}

// Called when a `once`, a `first` or a lookahead has had a result. That affects the choices before
// it, so the states that led there since its fence can't be passed over.
pub inline fn DeadEnds.drop_watches(edit self, fence: Size) {
  while @watches.last() is some(watch) and watch.marker >= fence {
    decreases @watches.size

    _ = @watches.pop()
  }
}

// Called when the machine hands over a result, which every state that's watched has led to.
pub inline fn DeadEnds.note_result(edit self) {
  @watches.clear()
  if @is_watching() { return }

  // The count starts again, but what's left of a pause stays the same.
  @pause_end = max(@pause_end - @setbacks, 0)
  @setbacks = 0
}
